# Reviews

## 8 January 2027, of commit 4c57235

I drove the built page in Chromium with real keys, clicks and taps, on a desktop's screen and a
phone's. I found one small bug, and none in splitting, eligibility or the sharing.

### What I tried

- Splitting: the ticket's first case, a queried item split three times, odd and pasted text, and
  Undo back through the splits and a replaced book.
- 25 random meetings, each split and compared with a search of my own. Every checker was eligible,
  and every sharing was the most even. Ten meetings of 15 to 32 items, built so that all could read
  1,500 words, came within 10 words of that.
- Odd minute numbers, dates, names and interests. Letters, the covering note, the styles for
  printing, 24 notices at once, and pressing Save or Mark as sent twice.
- Files that were empty, cut short or doubled, or had a field or an item twice. A full browser store.
- 70 councillors, with 14 items and with 200. No step that I timed took much over 4 seconds.

### Bug

**Escape or a reload discards a name or an interest that's being typed, without asking.**

- *Input:* in the sample, press Joan Corrigan, type `105` in "Declared an interest, and withdrew",
  and press Escape twice without leaving the field. The first only closes the list. Or press **Add
  councillors**, type `Ada Pike`, and press Escape once. Or reload while either is being typed.
- *Right answer:* the page asks first. README.md says "Escape or a reload asks before it discards a
  form's changes". This text is a change, since pressing Save at that point records it.
- *What it did:* the form closed, or the page reloaded, with no question. The text was gone, and Joan
  still had 105. It does ask after `Ada Pike,` with a comma, or after typing in a field for a time.

### For the owner to decide

I saw each of these, and most follow from a rule or a limit in README.md. All but the last start
from the sample, and the likeliest to hurt is first.

1. **An item can be Sent in wording that its checker was never shown.** Mark all as sent, change the
   wording of 105, and mark all as sent again. The note has neither the wording nor a word about the
   change. Yet 105 is now Sent, Joan's letter is no longer due, and it has lost "[Changed since it
   was sent to you]". Her answer to the old wording would make the new one Agreed. It's Sent too if
   you copy her letter, close it, change the wording, and reopen the letter just to mark it. Should
   a Changed item need its own letter, and should marking notice that an older letter was copied?
2. **An evening time with a leading zero is the morning.** Retime 108 as `08:58` to `09:12`. It
   becomes minute 101, nothing is queried, and a pin to Joan, who left at 20:52, is accepted. An
   arrival of `07:18` for Dev Batra lets him check 103, though that time is queried in red. Should an
   evening meeting refuse these, as it does 10:15?
3. **One stray press on a ribbon loses an agreement, with no notice.** With 104 Agreed by Dev, press
   Ife Eze's ribbon beside it. It's Not sent, and pressing Dev's ribbon doesn't bring the agreement
   back. Only Undo does, until a reload. Should it ask first?
4. **A notice doesn't outlast a reload.** Mark all as sent, and have Tom Dunphy leave at 21:00. The
   notice that he has lost 108 is gone after a reload, or after Undo and Redo. README.md lists
   neither among the things that end a notice. His letter still tells him.
5. **The covering note can say what isn't so.** Mark all as sent, and pin 104 to Ife. The note still
   says "nobody else has been asked to check them", though Dev was, and hasn't yet been told.
6. **On a small phone, a councillor's refusal is out of sight.** At 360 by 640, type `7.30` as Wilf
   Garrick's arrival and press Enter. Nothing seems to happen, since the reason is below the screen.
7. **Two tabs.** In a book of 200 items, two Saves 50 ms apart lost one of the changes with no
   warning. At 400 ms apart both were kept. And if a book has no heading, a new item's form that's
   left open is saved into the blank book that another tab has started since.
