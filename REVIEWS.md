# Reviews

## 8 January 2027, of c796c62

Two bugs were found, and neither was mended. Each case starts from the sample house.

### What was tried

- The built page, in Chromium, was compared with a separate model on 150 random houses, in years from
  1700 to 2700. All 670 meetings and transfers agreed, and so did the 129 booklets to copy. Marking
  one as begun, in 86 of the houses, moved no other.
- Two tabs, with one frozen or left and reached by Back. Full storage. Copies that were cut short,
  empty, doubled or had a byte order mark. Bad numbers, markup and Greek in names, 29 February, the
  Old Calendar, shortcuts under a dialog, 400 random steps, a phone, and printing from dark mode.
- With 130 seasons and 310 rules, each step took under half a second. With 425 and 2,245, a change
  took 5 seconds, and House rules took 10 to open.
- The limits that README.md names, apart from a killed browser.

### Bugs, worst first

**1. A booklet that's made is scheduled again, if its season is retyped with other spacing or with
an accent before its capital.**

- *Input.* In 2026, mark Sts Constantine & Helen with Ascension as made. Remove that fixed season,
  and add it again on 21 May as "Sts Constantine&Helen". Decide the meeting, and save it as combined.
- *Right answer.* The booklet is on the shelf, and has no job. SPEC.md says that one that's made is
  never scheduled again. README.md says that a season given the same name gets its booklets back, and
  that names are the same "whatever their case, accents and spacing".
- *What it did.* It gave Fr Ioasaph the booklet to copy, 30 April – 13 May, with no warning. The Shelf
  still had it, with "Not in 100 years" as its next meeting.
- The same happened from "Αγ. Κωνσταντίνος" to "Αγ.Κωνσταντίνος". It also did from "Άγιος" to "΄Αγιος"
  (U+0384, then Α) and from "Ἅγιος" to "῞Αγιος" (U+1FDE, then Α), as Greek capitals are often typed.
- Scribes are let through in the same way. "π.Λουκάς" was added beside "π. Λουκάς", and Fr Ioasaph was
  renamed "᾿Ιάκωβος" (U+1FBF, then Ι) beside "Ἰάκωβος". Both should have been refused.

**2. Of two scribes with exactly one name, Remove takes both, and the second can't begin a booklet.**
This needs a copy edited by hand, which README.md allows for. Undo takes the removal back.

- *Input.* Download a copy, change "Fr Ioasaph" in it to "Fr Loukas", and open it. Mark the Forty
  Martyrs as begun, and then the Annunciation, which is at the second desk. Remove the second scribe.
- *Right answer.* Both jobs read "Begun", since a mark keeps the scribe and first day that were shown.
  After Remove, one scribe is left.
- *What it did.* The Annunciation at once read "Begun, but it no longer fits as planned", though
  nothing had changed. Remove left the house with no scribes.

### For the owner to decide

These follow the rules as written, but each could hurt a user.

1. **Should a standing transfer beat the year's decision to combine?** Add Great Friday, 2 days before
   Pascha, and combine St George with it in 2038 only. Holy Week's standing rule still moves him to
   26 April. The decision gets no meeting and no job, and its preview says "They don't meet in 2038."
2. **Should a movable season give way to a feast that then leaves?** Make that a standing rule that
   transfers Great Friday instead. In 2038 it goes to Saturday 24 April, and St George goes to the 26th.
3. **Should a begun booklet leave the list without a word?** Mark the Annunciation as begun, and remove
   its rule. The page says only "The rule is removed." Changing the rule would have given a warning.
4. **Should a rename cost a scribe the booklet that he's copying?** Mark the Forty Martyrs and the
   Annunciation as begun, remove Fr Ioasaph, and rename Fr Loukas "Fr Ioasaph". He gets the other man's
   mark, and his own Annunciation no longer fits, and is laid 19 January – 15 February.
5. **Two years' plans can give a scribe the same days,** a limit that was accepted before. Remove
   Fr Ioasaph, and give Hypapante with Publican's Week 240 days. Fr Loukas has it from 3 April 2027 in
   2028's plan, and St George on 3–23 April in 2027's. The page notes the early start, but not the clash.
6. **"No scribe has time for it" can be untrue,** which was also accepted. Give 2027's booklets 330, 60
   and 100 days, and it says that of the Forty Martyrs. All three fit if that one is marked as begun
   before the other two are lengthened.
7. **A tab that slept can rename the wrong man.** Open Rename for Fr Loukas. Unheard by that tab, he
   becomes Fr Markos, and Fr Ioasaph becomes Fr Loukas. Save then renames the former Fr Ioasaph.

## 8 January 2027, a second review, of 830d8cc

This looked where the first review didn't. It found no wrong plan and no lost records, but two small
bugs in printing, and neither was mended. Each case starts from the sample house, on 8 January 2027.

### What was tried

All of it was on the built page, in Chromium.

- The copying was compared with a separate model on 120 random houses, with 201 begun marks, on both
  calendars, and half an hour from midnight in three time zones. All 553 jobs agreed in their scribe,
  dates and progress. So did the warnings of an early start, and 189 booklets' "Next meeting".
- Drawing a season at each scale, double clicks, a held Enter, Greek dead keys and Ctrl+Z on a Greek
  keyboard, and control characters in names. The rule dialog on a phone that's narrow or on its side.
- Lists of 135 rules and booklets, scrolled, sorted and changed, and up to 270 rules printed to PDF.
- Storage that's blocked, or cleared by another tab. Two tabs that save a tenth of a second apart.
  A copy in the oldest format, one copy opened twice, and Undo after replacing the records.
- A killed browser. It lost a change that was 10 seconds old, and kept one of 65, as README.md allows.

### Bugs, worst first

**1. Printed from the browser's own menu, the chart's names cover each other.**

- *Input.* Open the page, and print it without its Print button or Ctrl+P. This was seen with
  Chromium's print to PDF, on Letter paper.
- *Right answer.* Every name can be read, as it can after the page's Print button.
- *What it did.* Six names were partly hidden, as in "Palms & Holy WeMid-PentecoPentecost". From the
  Days scale, most of the movable names were, as in "Mid-PerAscePerAll Saints", and the days of the
  month were a smear. The bars and the lists were right.

**2. The printed list of seasons breaks its names in mid-word.**

- *Input.* Open Seasons, press Print, and print on A4. It's worse on Letter.
- *Right answer.* A word such as "Pentecost" stays whole, since the sheet has room for it.
- *What it did.* It printed "Publica / n’s", "Pentec / ost", "Annunciatio / n" and "copyi / ng" over
  two lines each, beside a column of Change buttons.

Smaller things, not counted as bugs: in a window 1,024 pixels wide, the movable seasons' Change buttons
are out of sight until their table is scrolled sideways. A December job's name can be cut off at the
chart's edge. A chart that's printed within half a second of changing the year has no meetings or jobs.

### For the owner to decide

These follow the rules as written, but each could hurt a user. The first matters most.

1. **Should deciding the meeting that a transfer causes cancel that transfer?** For Birth of the
   Forerunner with Pentecost, on Thursday, transfer him to the next Saturday. Press Decide on the new
   meeting of Saturday 26 June, tick "In 2027 only", and save. He goes back to Thursday 24 June, and
   the booklet is for that day. The preview says only "In 2027: Combined. There is no booklet yet."
2. **Should a renamed season take a removed one's booklets for good?** Remove the Forty Martyrs, rename
   the Annunciation "Forty Martyrs", and rename it back. Its meeting with Great Lent now reads "The
   booklet is on the shelf", though that one was never copied. Nothing says that a booklet changed hands.
3. **Should Remove take the standing rule while "In 2027 only" is ticked?** Choose Change rule for the
   Annunciation, tick that box, and press Remove. The rule goes for every year.
4. **Should the preview warn of a booklet that's begun in another year's plan?** Mark the Annunciation
   as begun in 2027. From 2028, change its rule to the usual books. It leaves 2027's list with no warning.
5. **Should a decision for one year have another year as its "Next meeting"?** Sing the Annunciation
   with Great Lent from the usual books in 2030 only. Its row in House rules reads "2030 only" and "2027".
6. **Which year should an Old Calendar house open on, from 1 to 13 January?** The page says that today
   is 26 December 2026, but opens on 2027, which has no Today line.
7. **Should a copy with a misspelled field open?** Change `"made"` to `"Made"` in one by hand. It opens
   with an empty shelf, after only the usual question. Undo takes that back.
