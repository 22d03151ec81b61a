# Reviews

## 8 January 2027, of commit 4c57235

I drove the built page in Chromium with real keys, clicks and taps, on a desktop's screen and a
phone's. I found one small bug, and none in splitting, eligibility or the sharing.

### What I tried

- Splitting: the ticket's first case, a queried item split three times, odd and pasted text, and
  Undo back through the splits and a replaced book.
- 25 random meetings, each split and compared with a search of my own. Every checker was eligible,
  and every sharing was the most even. Ten meetings of 15 to 32 items, built so that all could read
  1,500 words, came within 10 words of that.
- Odd minute numbers, dates, names and interests. Letters, the covering note, the styles for
  printing, 24 notices at once, and pressing Save or Mark as sent twice.
- Files that were empty, cut short or doubled, or had a field or an item twice. A full browser store.
- 70 councillors, with 14 items and with 200. No step that I timed took much over 4 seconds.

### Bug

**Escape or a reload discards a name or an interest that's being typed, without asking.**

- *Input:* in the sample, press Joan Corrigan, type `105` in "Declared an interest, and withdrew",
  and press Escape twice without leaving the field. The first only closes the list. Or press **Add
  councillors**, type `Ada Pike`, and press Escape once. Or reload while either is being typed.
- *Right answer:* the page asks first. README.md says "Escape or a reload asks before it discards a
  form's changes". This text is a change, since pressing Save at that point records it.
- *What it did:* the form closed, or the page reloaded, with no question. The text was gone, and Joan
  still had 105. It does ask after `Ada Pike,` with a comma, or after typing in a field for a time.

### For the owner to decide

I saw each of these, and most follow from a rule or a limit in README.md. All but the last start
from the sample, and the likeliest to hurt is first.

1. **An item can be Sent in wording that its checker was never shown.** Mark all as sent, change the
   wording of 105, and mark all as sent again. The note has neither the wording nor a word about the
   change. Yet 105 is now Sent, Joan's letter is no longer due, and it has lost "[Changed since it
   was sent to you]". Her answer to the old wording would make the new one Agreed. It's Sent too if
   you copy her letter, close it, change the wording, and reopen the letter just to mark it. Should
   a Changed item need its own letter, and should marking notice that an older letter was copied?
2. **An evening time with a leading zero is the morning.** Retime 108 as `08:58` to `09:12`. It
   becomes minute 101, nothing is queried, and a pin to Joan, who left at 20:52, is accepted. An
   arrival of `07:18` for Dev Batra lets him check 103, though that time is queried in red. Should an
   evening meeting refuse these, as it does 10:15?
3. **One stray press on a ribbon loses an agreement, with no notice.** With 104 Agreed by Dev, press
   Ife Eze's ribbon beside it. It's Not sent, and pressing Dev's ribbon doesn't bring the agreement
   back. Only Undo does, until a reload. Should it ask first?
4. **A notice doesn't outlast a reload.** Mark all as sent, and have Tom Dunphy leave at 21:00. The
   notice that he has lost 108 is gone after a reload, or after Undo and Redo. README.md lists
   neither among the things that end a notice. His letter still tells him.
5. **The covering note can say what isn't so.** Mark all as sent, and pin 104 to Ife. The note still
   says "nobody else has been asked to check them", though Dev was, and hasn't yet been told.
6. **On a small phone, a councillor's refusal is out of sight.** At 360 by 640, type `7.30` as Wilf
   Garrick's arrival and press Enter. Nothing seems to happen, since the reason is below the screen.
7. **Two tabs.** In a book of 200 items, two Saves 50 ms apart lost one of the changes with no
   warning. At 400 ms apart both were kept. And if a book has no heading, a new item's form that's
   left open is saved into the blank book that another tab has started since.

## 8 January 2027, a second look, of commit 673e722

I drove the built page in Chromium, looking where the review above didn't. I found two small bugs,
and none in who checks what. The code is unchanged since that review, so its bug and questions stand.

### What I tried

- 910 random steps, taken in turn in two tabs: pins, splits, corrections, removals, letters and
  replies, some with Undo and Redo. After each, the checkers, ribbons, stages and totals matched my
  own reading of the record. So did each letter's list of items, and saved books reopened unchanged.
- 20 meetings of 15 to 17 items, with latecomers and interests, against an exact search. Each
  standard deviation was within 3 words of the best, and sharing out again moved nothing.
- Double clicks and taps that land on Remove or on a ribbon, Escape many times over, Ctrl+Z inside a
  form, and the keys in the fields for interests.
- Long wording, up to 99,999 words. Notices on a phone. Printed sheets, dark mode and high contrast.
- Seven time zones, some invalid. Storage that's blocked, cleared or damaged while the page is open.
  A saved file with a byte order mark, with Windows line ends, and in another encoding.

### Bugs

**1. A second refused pin on a long item shows no reason.**

- *Input:* in the sample, on a phone of 390 by 844, give 109 about 540 words of wording. Tap Dev
  Batra's ribbon near the top of the item. The page scrolls to the refusal. Leave that undismissed,
  scroll back up, and tap Ife Eze's ribbon.
- *Right answer:* she sees why, as she did the first time. SPEC.md says that such a pin "is refused
  with the reason".
- *What it did:* nothing that she could see. The refusal was more than three screens below, at the
  foot of the item. It's also off the screen at 1366 by 768, and if the second pin is from the margin.

**2. Share out the rest, or Undo, overwrites an unreadable saved meeting with no warning.**

- *Input:* in the sample, rename the council and pin 105 to Ife Eze. Damage the stored copy without
  the tab hearing of it, as if it were frozen, by running
  `localStorage["stet-account/:unsent/minute-book"] = "damaged"` in its console. Press **Share out
  the rest**, or **Undo**.
- *Right answer:* the warning, and no change. README.md says "A tab that hadn't yet shown the warning
  shows it, in place of making the change". Pressing a ribbon at that point does so.
- *What it did:* it made the change and replaced the stored text, so **Save it to a file** was never
  offered. And when an open tab does show the warning, it says "this is the sample" above her own book.

### For the owner to decide

I saw each of these, and the likeliest to hurt is first.

1. **A split renumbers items that have gone out, and nobody is told.** Mark all as sent, and split
   105. Tom Dunphy was sent "108 Geese on the mill pond", which is now 109. Minute 108 is Ife Eze's,
   and is also waiting for a reply. Neither has a letter due, and nothing shows the number that was
   sent, so his "108 is fine" could be recorded against her item. Should the margin show that number?
2. **Enter in an empty field for interests adds the first minute.** Mark all as sent, and record 101
   as agreed. In Tom Dunphy's "Declared an interest, and withdrew", type `105,` and press Enter twice.
   The first Enter adds 101, which the open list has highlighted, and the second saves. The minutes
   now say that he withdrew from 101, and its agreement is lost, with a notice. Should Enter pick
   only once she has typed something or pressed an arrow?
3. **On a phone, notices cover a form's buttons.** At 390 by 844, mark all as sent, mark Tom Dunphy
   absent, and edit 105. His two notices hide Save and Cancel until she dismisses them.
4. **A ribbon is named by the last word of a name.** "Ada Pike OBE", "Bo Quill (Mayor)" and "Cy Rudd
   Jr" have ribbons called "OBE", "(Mayor)" and "Jr".
5. **In high contrast, the ribbons vanish.** With forced colours, only the dotted line for being out
   of the room is drawn, so it's the absent who seem to have a ribbon.
