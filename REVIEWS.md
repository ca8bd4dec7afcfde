# Reviews

Nothing below is still open. Both bugs and questions 3, 7 and 8 have been mended, and the owner settled the other questions: the page stays as it is.

## 2027-01-09, at e4b12d4

**No bug found.** Everything was tried on the built page, in Chromium. Nobody listened by ear.

### What was tried

- **The rules.** 35,000 random steps through the page's controls: giving, choosing and removing plans, the switch, drawing, new limits, rounds and phrases, surprises, Undo and Redo, with a reload after every 500. A separate model checked the longest hold, refusals, meetings, limits, named speeds, warnings and the beats outside plans, and never disagreed. No step took more than about 0.2 s.
- **Saved work.** Links, songs and earlier songs from three older builds, two tabs editing in turn, a full store, and a link, a song and a list of earlier songs that were each cut short.
- **Phrases.** Empty, only punctuation, 120 letters, emoji, other alphabets, markup, and 6,000 random ones.
- **Sound.** The longest saved file, which has the right pitch on all 48 beats, and slow/listen.py.
- **Controls and looks.** Real keys, a stroke let go outside the grid, and edits while playing. "Give" showed whole at 1366 by 768 for about 9,500 offers beside two plans. No letter was left alone at 16 widths from 320 to 1,280.

### For the owner to decide

Most of these follow from a rule in README.md, but each could cost someone work. The likeliest come first.

1. **Should a shorter round or a lower limit lose drawn beats?** In Just Gran, draw on beats 10 to 12, and set the round to 8 and back to 16: those beats are walks. In "Wrong way, Theo", lower Theo's limit to 1× and raise it again: his −2× beats stay at −1×. Plans do come back. Nothing warns of it, and only Undo helps, until a reload.
2. **Should giving a plan wipe what's drawn after it?** In Just Gran, draw on beats 13 and 14, and give a plan from 1 to 7. Both become walks. The offer says "walk with Gran", but names only plans as things that it replaces.
3. **Should a surprise that someone liked be kept?** Press **Surprise me**, **Save sound**, and **Surprise me** again, and reload. The first surprise is gone, and isn't among the earlier songs. README.md says that this happens when another follows "straight away", but what counts is that the first wasn't changed, and not how long it was kept.
4. **Should putting a plan in tune forget its meeting?** In Just Gran, give a fourth up from 1, meeting on 12, forward only. Set the round to 8, turn on **Keep in tune**, give it, and set the round to 16. She now meets Gran on 8, where without the second giving she'd be back on 12.
5. **Should flipping the switch ever make a plan?** In Just Gran, set the fields as in 4, and draw 1⅓× for seven beats, three rides and one 1⅔×. Turn the switch on and off, and give nothing. A plan is now listed as in tune, and a round of 8 rewrites the drawn beats 5 to 7. README.md says both that a routine which matches the proposal counts as a plan, and that flipping "changes only the offer".
6. **Should the page say when saved work can't be read?** With the stored song cut short by hand, it opens on The announcement. With the stored list of earlier songs cut short, it lists none. Neither shows a message, and the page has no way to get them back, though the damaged text is kept in the browser. I found no way for the page to cause this itself.

## 2027-01-09, at 94553e1

**Two bugs found, both on a touch screen.** This review looked where the one above didn't, which is mostly at what the browser does around the page. Everything was tried on the built page in Chromium. Touch was emulated, by DevTools' `Input.dispatchTouchEvent` on a screen of 390 by 800, and no real phone was tried.

### Bugs, worst first

Both begin from a first visit, which shows The announcement with Mia chosen, and with her grid scrolled to the middle of the screen. Places are in pixels from the screen's top left.

1. **Scrolling with a finger can redraw a routine and end its plan.**
   - *Input.* Put a finger on the grid at (120, 500), near the right edge of beat 3. Swipe up to (140, 300) in 25 even moves, which is 6° off upright.
   - *Right answer.* The page scrolls, and the song stays as it was. README.md says that a plan ends only when it's replaced, removed or drawn over, and the project's own test says that a finger draws "not by a touch that's taken for a scroll". On a phone the grid is four fifths of the screen's width, and has to be scrolled past to reach the planner.
   - *What it did.* The page scrolled, and beats 3 and 4 also went from 1½× to −½×. Mia's plan was gone, and she ended the round half a lap from Gran. The change was saved with no message. Undo takes it back, but not after a reload.
   - *How often.* The table counts the swipes that changed the song. Each went 120 pixels up from a random place, and every one scrolled the page. The tune has the same fault. A real phone's figures may differ.

     | Swipe | Upright | 10° off | 20° off |
     |-|-|-|-|
     | On the grid, 16 beats | 0 of 20 | 6 of 60 | 23 of 60 |
     | On the grid, 24 beats | 0 of 20 | 11 of 60 | 33 of 60 |
     | On the tune | 0 of 20 | 2 of 60 | 4 of 60 |

2. **Pinching to zoom on the grid draws on it.**
   - *Input.* Put two fingers on the grid, at (187, 400) and then (247, 400), and spread them sideways by 70 pixels each.
   - *Right answer.* The song stays as it was, whether or not the page zooms. The same pinch on the picture zooms in, and a beat is only 19 pixels wide here, so it's a natural thing to try.
   - *What it did.* Nothing zoomed. Beats 10 to 14 became ¾×, Mia's plan was gone, and she ended the round 1.75 beats ahead of Gran. That too was saved with no message.

### What else was tried, with no bug

- **Leaving and coming back.** Back and Forward, with and without the browser's page cache, while playing, and through two shared links. A tab that was hidden for 40 seconds kept time.
- **A browser that refuses things.** Plain http, blocked storage and no workers. The page warned where it should, and **Save sound** worked in all three.
- **Doing things twice or at once.** Seven quick presses of the space bar, a double click on a plan's remove button, and saving the sound twice, while playing and just before a surprise. The file was the same each time.
- **Typing and keys.** Accents and words that are composed, as on a phone's keyboard, typing at the start of the phrase, and Ctrl+Z from a switch, a list, the slider and the phrase.
- **Sizes.** Up to 2,500 earlier songs, of which the oldest could still be reached and opened, and seven windows from 320 by 640 to 2,560 by 1,440.

### For the owner to decide

The six questions above still stand.

7. **Should the grid work with high contrast?** With forced colors, as in Windows' contrast themes, a routine's bars and the moving cursor can't be seen. Only an offer's dashes show, so they could be taken for the routine.
8. **Should the keyboard stay in the planner after it takes a suggestion?** In Just Gran, ask for an octave up for Pip, and press Enter on **Raise the limit to 2×**. The focus goes to the top of Pip's panel, and "Give" is then 40 presses of Tab away. **Meet on beat … instead** does the same.
