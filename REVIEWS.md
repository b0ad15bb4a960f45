# Reviews

## 9 January 2027, of 833b2b8

### Bugs, worst first

Each starts from the sample, in 2027.

**1. An approved "every year" override against a moved feast is accepted, and silently does nothing.**

- Input: add to the parish Founders Mass, 5 April, Local memorial. Open 5 April, where it's "Outranked by
  The Annunciation, moved from 25 March." Press Override…, fill in the approval, tick "Every year from this
  one", and record it.
- Right: Founders Mass has 5 April 2027 and the Annunciation passes on, as happens when the box isn't
  ticked. The form says "An override keeps Founders Mass here in place of a higher rank. It's printed with
  the year." README.md's "Standing decisions" has it do nothing "when nothing outranks it", and here the
  page says that something does. If a moved feast isn't meant to count (the proved rule says "something of
  its date"), the page has to refuse the override or say that it won't hold.
- Seen: the form closes, and the day lists "Standing override. Every year from 2027, approved by …". But the
  Annunciation keeps the day, and Founders Mass is printed under Omitted. Nothing says that the override
  doesn't hold, or why. The pastor is asked again whether it should "be kept in some way". The same happens
  to St Catherine of Siena, once St Mark, Patron of the Parish, is moved by hand to 29 April.

**2. Undo stops after 100 changes, so a removal can be lost for good.**

- Input: remove Harvest Thanksgiving ("Undo brings it back."). Make 100 more changes with no reload, such as
  pressing St Blaise under To settle 100 times. Press Undo until it's disabled.
- Right: Harvest Thanksgiving is back. README.md says that every change "can be undone until the page is
  reloaded or another tab makes one". To type in a diocese's calendar takes more than 100 changes.
- Seen: Undo is disabled after 100 presses, and Harvest Thanksgiving is still gone.

**3. Before 1970, an observance with no date is listed last.** This one is slight.

- Input: add to the parish Leap, 29 February, Local feast, and print 1969.
- Right: it's first under Omitted. README.md says "Having no date, they come first", and in 1971 it does.
- Seen: it's the last of 46. Its question is also after the dated ones on the pastor's sheet for 1583.

### For the owner to decide

These were all seen, and may be deliberate.

- **A file with no Color or Rule column resets both, without a word.** Download the diocese's CSV, delete
  those two columns, and replace the calendar with it. The question says only "The file has 126 observances.
  Nothing will be removed." St Stephen is then white, and in 2035 St Joseph moves to 2 April, not 17 March.
- **A new date drops an override from the year, and nobody is told.** Record one for St Hilda, and load a
  file that has her on 11 November. The question before Replace doesn't name her. The override is no longer
  printed, and the pastor is asked only about her loss.
- **An override settles a later tie unasked.** Record one for the Annunciation over Holy Thursday, and add a
  parish Solemnity on 25 March. It's moved, and printed as set aside by an approval that never saw it, and
  the pastor isn't asked. A choice does the same to a later equal, which you've already accepted.
- **An override pushes a moved feast off its day,** even after an approved move by hand, though it isn't
  recorded against that feast. The pastor is asked if the move was by hand.
- **Of two tabs that edit one observance, the last Save wins whole.** Open Harvest Thanksgiving in both. Change
  its date in one and save, then its name in the other and save. The old date is back, with no warning.
- **A row that's in a file twice is added twice.** Such twins tie, and the pastor is asked "X and X have the
  same rank. Which is to be kept?"

### What else was tried, with nothing found

- All the rules and screens were read against SPEC.md, README.md and the last three tickets.
- 256 drawn books, crowded around the start of Advent, with 25 edits each. Every offered day was given, and
  every choice and one-year override was carried out. Two church's years had just the civil year's omissions,
  questions and open cases, and each backup read back.
- PDFs from Chromium, on Letter, A4, A5 and landscape paper, and in dark mode. No line was lost at a page break.
  The church's year was also read in 1584 and 9999, and with dates that don't occur.
- 23 odd CSV files: repeated headings, ragged rows, stray quotes, tabs, and one file after another.
- A backup that's cut short, emptying and restoring with Undo and Redo, and full storage, which is reported.
- 2,000 observances with ten years of choices. A screen takes under half a second. To replace them all with
  2,000 others takes 5 s for the question, and 5 s more for Replace.

Not tried: a killed browser, an older page in another tab, or any browser but Chromium.
