# Reviews

## 9 January 2027, of 833b2b8

### Bugs, worst first

Each starts from the sample, in 2027.

**1. An approved "every year" override against a moved feast is accepted, and silently does nothing.**

- Input: add to the parish Founders Mass, 5 April, Local memorial. Open 5 April, where it's "Outranked by
  The Annunciation, moved from 25 March." Press Override…, fill in the approval, tick "Every year from this
  one", and record it.
- Right: Founders Mass has 5 April 2027 and the Annunciation passes on, as happens when the box isn't
  ticked. The form says "An override keeps Founders Mass here in place of a higher rank. It's printed with
  the year." README.md's "Standing decisions" has it do nothing "when nothing outranks it", and here the
  page says that something does. If a moved feast isn't meant to count (the proved rule says "something of
  its date"), the page has to refuse the override or say that it won't hold.
- Seen: the form closes, and the day lists "Standing override. Every year from 2027, approved by …". But the
  Annunciation keeps the day, and Founders Mass is printed under Omitted. Nothing says that the override
  doesn't hold, or why. The pastor is asked again whether it should "be kept in some way". The same happens
  to St Catherine of Siena, once St Mark, Patron of the Parish, is moved by hand to 29 April.

**2. Undo stops after 100 changes, so a removal can be lost for good.**

- Input: remove Harvest Thanksgiving ("Undo brings it back."). Make 100 more changes with no reload, such as
  pressing St Blaise under To settle 100 times. Press Undo until it's disabled.
- Right: Harvest Thanksgiving is back. README.md says that every change "can be undone until the page is
  reloaded or another tab makes one". To type in a diocese's calendar takes more than 100 changes.
- Seen: Undo is disabled after 100 presses, and Harvest Thanksgiving is still gone.

**3. Before 1970, an observance with no date is listed last.** This one is slight.

- Input: add to the parish Leap, 29 February, Local feast, and print 1969.
- Right: it's first under Omitted. README.md says "Having no date, they come first", and in 1971 it does.
- Seen: it's the last of 46. Its question is also after the dated ones on the pastor's sheet for 1583.

### For the owner to decide

These were all seen, and may be deliberate.

- **A file with no Color or Rule column resets both, without a word.** Download the diocese's CSV, delete
  those two columns, and replace the calendar with it. The question says only "The file has 126 observances.
  Nothing will be removed." St Stephen is then white, and in 2035 St Joseph moves to 2 April, not 17 March.
- **A new date drops an override from the year, and nobody is told.** Record one for St Hilda, and load a
  file that has her on 11 November. The question before Replace doesn't name her. The override is no longer
  printed, and the pastor is asked only about her loss.
- **An override settles a later tie unasked.** Record one for the Annunciation over Holy Thursday, and add a
  parish Solemnity on 25 March. It's moved, and printed as set aside by an approval that never saw it, and
  the pastor isn't asked. A choice does the same to a later equal, which you've already accepted.
- **An override pushes a moved feast off its day,** even after an approved move by hand, though it isn't
  recorded against that feast. The pastor is asked if the move was by hand.
- **Of two tabs that edit one observance, the last Save wins whole.** Open Harvest Thanksgiving in both. Change
  its date in one and save, then its name in the other and save. The old date is back, with no warning.
- **A row that's in a file twice is added twice.** Such twins tie, and the pastor is asked "X and X have the
  same rank. Which is to be kept?"

### What else was tried, with nothing found

- All the rules and screens were read against SPEC.md, README.md and the last three tickets.
- 256 drawn books, crowded around the start of Advent, with 25 edits each. Every offered day was given, and
  every choice and one-year override was carried out. Two church's years had just the civil year's omissions,
  questions and open cases, and each backup read back.
- PDFs from Chromium, on Letter, A4, A5 and landscape paper, and in dark mode. No line was lost at a page break.
  The church's year was also read in 1584 and 9999, and with dates that don't occur.
- 23 odd CSV files: repeated headings, ragged rows, stray quotes, tabs, and one file after another.
- A backup that's cut short, emptying and restoring with Undo and Redo, and full storage, which is reported.
- 2,000 observances with ten years of choices. A screen takes under half a second. To replace them all with
  2,000 others takes 5 s for the question, and 5 s more for Replace.

Not tried: a killed browser, an older page in another tab, or any browser but Chromium.

## 9 January 2027, a second look, of 66dadfe

The code is as it was in the review above, whose three bugs aren't repeated here. This one used the released
page in Chromium, with mouse and keyboard events.

### Bugs, worst first

Each starts from the sample, in 2027.

**1. A double click on "End it", or on an earlier answer's Remove, erases the next one too.**

- Input: commemorate St Patrick (17 March) every year, and record an every-year override for Harvest
  Thanksgiving (3 October). Under Questions, double-click St Patrick's "End it".
- Right: only his commemoration goes. She never pointed at the other. A double click on Remove for a rank, or
  for a question of her own, does remove just one.
- Seen: both are gone, with the override's approval, and nothing says so. One Undo brings back only the
  override, and after a reload neither can be undone. It's the same with 60, 150 or 300 ms between the clicks.
  It doesn't happen if the first click raises a question, which shifts the rows.
- Also on a day: give St Hilda a standing commemoration and then a standing override, and double-click the
  first "End it" on 17 November. Both go.
- Also under Earlier answers: answer the questions for 5 June and 17 November, choose St Boniface, and
  commemorate St Hilda. Double-click the first Remove. Both of the pastor's answers are erased.

**2. A form left open in one tab can overwrite a different observance, and take its approval.** This is rarer.

- Input: in tab A, add to the parish Parish Picnic, second Sunday of July, Local feast. In tab B, open it and
  type the name Summer Picnic, but don't save. In A, press Undo, add Founders Mass, 13 June, Local feast, and
  record an every-year override for it, for "Our founders". In B, press Save.
- Right: the picnic is added again, or the save is refused. Founders Mass stays, since nobody edited or removed
  it. SPEC.md lets no lower rank displace a higher without a recorded override, and the picnic was given none.
- Seen: Founders Mass is gone from the book, with no warning. Summer Picnic displaces Sunday 11 July, and is
  printed with "Override approved by The pastor: “Our founders” (every year since 2027)". Only B can undo it.
- Also after a restore: with a newly added observance open in one tab, restore in the other a backup that has
  an addition of its own. Save then replaced the backup's St Hugh, of the diocese, with the parish's picnic.

### For the owner to decide

These were all seen, and may be deliberate.

- **A file can hand an approval to the wrong namesake.** Have two Local feasts called Procession, on the second
  Sundays of May and October, and a standing override for October's. Load a file that has them on the third
  Sundays of October and July, in that order. It says "Nothing will be removed." July's now displaces a Sunday
  by October's approval, and October's is omitted. The pastor is asked only about the loss.
- **A killed browser loses recent work, and doesn't say so.** README.md names this limit. Of eight questions
  added about two seconds apart, the last five were gone, even when the kill came ten seconds after the last.
- **To renew a standing override forgets its skips.** Record one for St Hilda, and skip 2031. In 2030, where it
  lapses, renew it for every year. She has 17 November 2031 again, and the form didn't say that she would.
- **A new date drops an approved move by hand, and nobody is told,** as the first review found of an override.
  Move St Mark, Patron of the Parish, to 23 April, and then change his date to 26 April.
- **All tabs share the year on show.** To look at 2026 in a second tab changes the first one's year too, and
  discards an approval that's being typed there.
- **A file can't name a rule in the page's own words.** "Move to a later day" and "Omit if impeded" are refused,
  each as "isn't a rule". Neither the page nor README.md says to write `later` or `omit`.
- **"Optional" can be picked for the rank Sunday, and does nothing to the season's Sundays.** Nothing says so.

### What else was tried, with nothing found

- The printout was compared with a separate model written from README.md, on 150 drawn books with shuffled and
  edited ranks and no decisions, in years from 1583 to 9999. Which observance has each day agreed, and so did
  the numbers moved and omitted.
- About 2,400 random presses on the days of 43 crowded books. Nothing panicked, each move by hand was made,
  six screens matched a fresh tab's, and Undo gave back each earlier book.
- A page from before commemorations (c24b876), left open across a release. It refused to save and said so, so
  the loss that README.md's Limits warn of didn't happen. If it can't read the book, the new page then warns
  that work "has been set aside", though none is lost.
- Going Back to a cached page after another tab's change, Ctrl+Z with a form open, an unreadable book with full
  storage, and printing while a warning and an error are on show.
- Dragging ranks by mouse and keyboard, bad reaches, every rank moving up to 365 days with all days closed
  (under a second a screen), one approver's name inside another's, and a screen 360 pixels wide.
- A CSV file with 18 odd names, such as formulas, quotes and line breaks, read back unchanged. A backup with a
  byte-order mark was restored.

Not tried: touch, a screen reader, or any browser but Chromium.
