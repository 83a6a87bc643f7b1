# Reviews

## 2027-01-09, a second look, at 034b3f9

Three more bugs can change a worksheet's answer, and two are only in what's shown. None is in the marking. The code hasn't changed since the review below, so its two bugs stand. All of this was seen in the released page, in Chromium 156. Touch was emulated, and no real phone was tried.

### Bugs, worst first

**1. A double click on "Next question" changes the next question's answer, if that's a plane to build.**

- *Input.* At 1280 × 800, open `?sheet=n1,1/2,1/3;b1,-2,1`, and give both right answers: (1 2 3), and then 1, −1/2, 1. Go back to question 1, and double-click the middle of "Next question". Hand in.
- *Right answer.* 2 of 2. The student only turned the page.
- *What it did.* The second click landed on c's slider, which had taken the button's place. So c went from 1 to 1/3 and was saved, and the result was 1 of 2, with "Wrong crossing". Only the slider and the picture showed the change.
- *Also.* If question 2 hadn't been touched, it became "Answered", the dialog said "No question is unanswered", and the result had "Wrong crossing · Lost sign". The slider moved at all seven sizes tried, from 360 to 1920 pixels wide, by mouse or by touch, and with 0.12 to 0.9 seconds between the presses. So paging through one's answers without moving the mouse does it too. In Practice, a double click on "Next plane" moved b, at the two desktop and two phone sizes tried.

**2. With the cell seen from above, the least drag on its middle throws c to another crossing.**

- *Input.* Open `?sheet=b1,-2,1`, and set 1, −1/2, 1. Drag the background 150 pixels down, so that the cell stops turning and is seen along c. Press the middle of the picture, where c's handle now covers O, and move one pixel to the right. Hand in.
- *Right answer.* 1 of 1. A handle that's moved by one pixel should stay at its stop.
- *What it did.* The handle stayed where it was drawn, but c became −3, the plane was redrawn, and that was saved. The result was 0 of 1, with "Wrong crossing · Lost sign". Dragging 100 pixels up from there, as if to turn the cell back, didn't turn it. It made c 2/3 by mouse at 1280 × 800, and 2 by touch at 360 × 640.

**3. Undo and redo carry one question's typing into another's answer.**

- *Input.* Open `?sheet=n1,1/2,1/3;n2/3,-1,inf`. Type 1, Tab, 2, Tab, 3, Enter, and then 3, Tab, -2, Tab, 0. Click question 1, press Ctrl+Z and then Ctrl+Y, and hand in.
- *Right answer.* 2 of 2, since an undo and a redo should leave the answers as they were.
- *What it did.* Ctrl+Z did nothing that showed, and Ctrl+Y made question 1's answer (1 2 300). That was saved, and scored 1 of 2. With (2 1 3) typed for question 2, Ctrl+Z alone erased question 1's l. The fields do show these changes.

**4. Class's box looks empty once it loses the focus.** At 360 × 640, paste a result link for the ticket's W, and leave the box. It should still show the link. It's blank, above "1 result", though the text is still there. At 1280 pixels, six results of 12 questions showed only a few letters each.

**5. Practice says that a step is mastered after a worksheet has set it back.** From pips of 4 4 4 3 4, get the picked question right, and don't press "Next plane". Go Back to a worksheet that was left in that tab, `?sheet=n1,-1/2,inf`, hand in (1 2 0), and choose Practice. The meter rightly has Signs at 0, but the page still says "Signs: mastered, so that help is gone."

### For the owner to decide

- **"New student" leaves the pasted class on show.** After "Erase", Class still lists every name and score, until a reload. On a lab computer, the next student can read them.
- **A step can be mastered by copying from Explore.** Explore shows a plane's indices beside the link that sets it as a question, and that question counts. From pips of 1 1 1 1 1, copying (2 −3 0), (0 2 −3) and (2 0 −3) gave "All five steps are mastered".
- **A hint's blanks tick a right guess, and wrong ones cost nothing.** For a plane to build, the blanks for Reciprocals are the answer itself. On `?build=1,2,3`, two wrong guesses in each blank before the right one still took Crossings and Reciprocals from 3 pips to mastered. README.md doesn't mention the blanks.
- **"Show me" gives away an open worksheet's answer.** Leave `?sheet=n2/3,-1,inf;b1,-2,1`, open `?name=2/3,-1,inf`, press "Show me", and return. The copied answer scores. README.md accepts both looking up and a repeat that scores.

### Tried, with no bug found

- All 1,016 questions in Practice at 340 pixels. Each line of the working agreed with a separate model in exact fractions. Each plane to name was drawn through its crossings, and no crossing or label was hidden by another or fell outside the picture.
- A script that takes four seconds to load, plain HTTP under a host name, folders with spaces, accents and punctuation, a host that drops `.html`, and an added `&fbclid=` and fragment. The result links from those addresses were read by Class, in both languages.
- Back to a cached page after the answers were changed, or handed in, in the other language. Forward with the "Hand in" dialog open, Enter held down on "Hand in" and "New student", and double presses on "Start" and "Cancel".
- The +/− buttons before and after typing and during an input method's composition, a phone on its side, Windows line endings in Class, and sorting by accented names and two-digit scores.

## 2027-01-09, at 358e375

Two bugs, and neither is in the marking. All of this was seen in the released page, served from a subfolder, in Chromium 156. Touch was emulated, and no real phone was tried.

### Bugs, worst first

**1. On a phone, scrolling can change a worksheet's answer, and cost the mark.**

- *Input.* On a touch screen of 360 × 640, open `?sheet=b1,-2,1;b0,1,2`, and give both right answers: 1, −1/2, 1 and then ∞, 1, 1/2. With question 2's sliders in view, "Hand in" is off the top of the screen. Scroll back to it by a swipe that starts on the track of b's slider, at −1/2 and so well away from its thumb, and goes 170 pixels straight down. Hand in.
- *Right answer.* 2 of 2. The student only scrolled, and never chose another crossing.
- *What it did.* The page scrolled, and b also went from 1 to −1/2 and was saved. Only the slider and the picture showed it. The result was 1 of 2, with "Wrong crossing · Lost sign", and it can't be changed. It's the same at 390 × 750. A bare slider on an empty page also jumps in this browser, but here the three sliders are where a thumb lands to scroll, since a swipe on the picture turns the cell.

**2. A follow-up can be the very worksheet that it follows, so those who handed that in can't do it.**

- *Input.* Set the cube's faces, `?sheet=b1,0,0;b0,1,0;b0,0,1`. Awa puts every parallel axis at 0, and hands in 1, 0, 0; 0, 1, 0; and 0, 0, 1. Omar gets the first two right, and hands in 0, 0, 1 for the third. Paste both results in Class, and open the follow-up for "Mishandled parallel axis" in Awa's browser.
- *Right answer.* A worksheet that Awa can do, or else a word to the teacher that there's none. README.md says that a follow-up tests the mistake again.
- *What it did.* Class offered "A follow-up of 3 questions", with no warning, at `?sheet=b1,0,0;b0,1,0;b0,0,1`. That opened Awa's old result, 0 of 3, with the right answers on show and the old result link to copy. She can do it only after "New student", which erases her progress. The ticket's rules for turning and order do give this link, so the cure has to depart from one of them. README.md allows for a plane that comes again, and for two follow-ups that are alike, but not for this.

### For the owner to decide

These follow README.md, and each could hurt someone.

- **A follow-up leaves out more than the ticket says.** (1/2 1/2 0) for 1/2, 1/2, ∞ is "Skipped reciprocals", and building (1 1 0) as 1, 1/2, ∞ is "Wrong crossing". Neither gets a follow-up, and Class says that the question "can't test it", though it has just caught the mistake. That keeps SPEC.md's rule, but a worksheet of only (1 0 0), (1 1 0) and (1 1 1) planes never has a follow-up for either mistake.
- **A follow-up can ask what the class has seen solved.** For `?sheet=b1,2,0;b0,1,2`, a mishandled parallel axis on question 1 gives `?sheet=b0,1,2`, which was question 2. The teacher isn't told.
- **The wrong step can be set back.** For 1, 2/3, ∞, reading 2/3 as 1/3 gives (1 3 0), which costs Whole numbers and leaves Crossings mastered. For 1/3, 1/2, 1, copying the crossings as (0,3 0,5 1) costs Crossings and leaves Reciprocals mastered.
- **A screen reader is told the crossings of a plane to name,** even on a worksheet: "A cell, with crossings at a = 2/3, b = −1 and c = ∞". A blind student needs that, but README.md doesn't list it as an exception to "no help".

The latest ticket says that the choices on worksheets stand. These are the ones that could cost a student most.

- **Two students who have one name and the same answers count as one,** with no flag and no line left out. Two Mamadou Diops who both give the usual right answers are "1 result". One student isn't flagged either, if their name is typed as N'Diaye and as N’Diaye, or as Sène and as Sene.
- **On a shared computer, the next student lands in the last one's unfinished paper,** with that name and those answers. The only way to a paper of their own is "Leave", Record and "New student", which erases every result there. A mistyped name costs the same.
- **A browser that can't save loses a handing in.** With storage blocked, a reload offered the worksheet afresh, after its answers had been shown. With storage full, it stayed handed in, but never reached the progress or the Record. Both times the page said that it couldn't save.

### Tried, with no bug found

- All 1,016 questions, on 85 worksheets with 25 results each, pasted in Class and compared with a separate model in exact fractions. The 25,400 verdicts, the lost signs, parallel axes and skipped reciprocals, the scores, the counts and each follow-up's questions and order all agreed, and nothing was saved. The answers included six-digit fractions, ∞ and 0.
- A course to mastery, a relapse and the way back, by mouse and by touch at 340 pixels. Each handle was dragged to each stop on four planes.
- Double presses on Check, Next plane, Show me, Hand in and the draft's buttons. Editing an entry, reordering the draft, reloads, Back, changes of language in a worksheet, handing in from two tabs, and "New student" with a second tab open.
- Names with markup, emoji, Arabic and invisible characters, through the result link and back. Broken worksheet links, and 13 questions.
- Pasted lines with a sender's name, two links, stray marks or a link cut short. Each was counted, or left out with its number. Sorting and paging the table while the lines change, and 1,000 results of 12 questions, where an edit took 0.2 seconds.
