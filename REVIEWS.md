# Reviews

## 2027-01-09, at 358e375

Two bugs, and neither is in the marking. All of this was seen in the released page, served from a subfolder, in Chromium 156. Touch was emulated, and no real phone was tried.

### Bugs, worst first

**1. On a phone, scrolling can change a worksheet's answer, and cost the mark.**

- *Input.* On a touch screen of 360 × 640, open `?sheet=b1,-2,1;b0,1,2`, and give both right answers: 1, −1/2, 1 and then ∞, 1, 1/2. With question 2's sliders in view, "Hand in" is off the top of the screen. Scroll back to it by a swipe that starts on the track of b's slider, at −1/2 and so well away from its thumb, and goes 170 pixels straight down. Hand in.
- *Right answer.* 2 of 2. The student only scrolled, and never chose another crossing.
- *What it did.* The page scrolled, and b also went from 1 to −1/2 and was saved. Only the slider and the picture showed it. The result was 1 of 2, with "Wrong crossing · Lost sign", and it can't be changed. It's the same at 390 × 750. A bare slider on an empty page also jumps in this browser, but here the three sliders are where a thumb lands to scroll, since a swipe on the picture turns the cell.

**2. A follow-up can be the very worksheet that it follows, so those who handed that in can't do it.**

- *Input.* Set the cube's faces, `?sheet=b1,0,0;b0,1,0;b0,0,1`. Awa puts every parallel axis at 0, and hands in 1, 0, 0; 0, 1, 0; and 0, 0, 1. Omar gets the first two right, and hands in 0, 0, 1 for the third. Paste both results in Class, and open the follow-up for "Mishandled parallel axis" in Awa's browser.
- *Right answer.* A worksheet that Awa can do, or else a word to the teacher that there's none. README.md says that a follow-up tests the mistake again.
- *What it did.* Class offered "A follow-up of 3 questions", with no warning, at `?sheet=b1,0,0;b0,1,0;b0,0,1`. That opened Awa's old result, 0 of 3, with the right answers on show and the old result link to copy. She can do it only after "New student", which erases her progress. The ticket's rules for turning and order do give this link, so the cure has to depart from one of them. README.md allows for a plane that comes again, and for two follow-ups that are alike, but not for this.

### For the owner to decide

These follow README.md, and each could hurt someone.

- **A follow-up leaves out more than the ticket says.** (1/2 1/2 0) for 1/2, 1/2, ∞ is "Skipped reciprocals", and building (1 1 0) as 1, 1/2, ∞ is "Wrong crossing". Neither gets a follow-up, and Class says that the question "can't test it", though it has just caught the mistake. That keeps SPEC.md's rule, but a worksheet of only (1 0 0), (1 1 0) and (1 1 1) planes never has a follow-up for either mistake.
- **A follow-up can ask what the class has seen solved.** For `?sheet=b1,2,0;b0,1,2`, a mishandled parallel axis on question 1 gives `?sheet=b0,1,2`, which was question 2. The teacher isn't told.
- **The wrong step can be set back.** For 1, 2/3, ∞, reading 2/3 as 1/3 gives (1 3 0), which costs Whole numbers and leaves Crossings mastered. For 1/3, 1/2, 1, copying the crossings as (0,3 0,5 1) costs Crossings and leaves Reciprocals mastered.
- **A screen reader is told the crossings of a plane to name,** even on a worksheet: "A cell, with crossings at a = 2/3, b = −1 and c = ∞". A blind student needs that, but README.md doesn't list it as an exception to "no help".

The latest ticket says that the choices on worksheets stand. These are the ones that could cost a student most.

- **Two students who have one name and the same answers count as one,** with no flag and no line left out. Two Mamadou Diops who both give the usual right answers are "1 result". One student isn't flagged either, if their name is typed as N'Diaye and as N’Diaye, or as Sène and as Sene.
- **On a shared computer, the next student lands in the last one's unfinished paper,** with that name and those answers. The only way to a paper of their own is "Leave", Record and "New student", which erases every result there. A mistyped name costs the same.
- **A browser that can't save loses a handing in.** With storage blocked, a reload offered the worksheet afresh, after its answers had been shown. With storage full, it stayed handed in, but never reached the progress or the Record. Both times the page said that it couldn't save.

### Tried, with no bug found

- All 1,016 questions, on 85 worksheets with 25 results each, pasted in Class and compared with a separate model in exact fractions. The 25,400 verdicts, the lost signs, parallel axes and skipped reciprocals, the scores, the counts and each follow-up's questions and order all agreed, and nothing was saved. The answers included six-digit fractions, ∞ and 0.
- A course to mastery, a relapse and the way back, by mouse and by touch at 340 pixels. Each handle was dragged to each stop on four planes.
- Double presses on Check, Next plane, Show me, Hand in and the draft's buttons. Editing an entry, reordering the draft, reloads, Back, changes of language in a worksheet, handing in from two tabs, and "New student" with a second tab open.
- Names with markup, emoji, Arabic and invisible characters, through the result link and back. Broken worksheet links, and 13 questions.
- Pasted lines with a sender's name, two links, stray marks or a link cut short. Each was counted, or left out with its number. Sorting and paging the table while the lines change, and 1,000 results of 12 questions, where an edit took 0.2 seconds.
