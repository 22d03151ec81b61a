import test_tabs { open_tab }
import ./steps { pin }

test "the note lists every item once, and leaves out anyone with nothing to read" with test_tabs {
  tab = open_tab("/")
  pin(tab, 105, "Dev Batra")
  tab.click("Covering note")
  tab.click("Copy for an email")
  expect tab.copied() == """
    Draft minutes
    Much Haddling Town Council
    Ordinary meeting, Tuesday 5 January 2027

    Please read the items under your name closely. You heard all of each, and nobody else has been asked to check them.

    Margaret Ashby (630 words)
      102 Minutes of the December meeting
      103 Public questions

    Dev Batra (1,470 words)
      104 Eleven houses at Tanner’s Field
      105 Budget and precept

    Tom Dunphy (590 words)
      101 Apologies and declarations
      108 Geese on the mill pond

    Ife Eze (640 words)
      107 Repairs to the market clock
      110 Accounts for payment

    Wilf Garrick (560 words)
      106 Allotment rents
      111 Correspondence and next meeting

    Nobody eligible (180 words)
      109 Parking permits for councillors
    """
}
