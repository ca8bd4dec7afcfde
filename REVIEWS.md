# Reviews

## 2027-01-09, at e4b12d4

**No bug found.** Everything was tried on the built page, in Chromium. Nobody listened by ear.

### What was tried

- **The rules.** 35,000 random steps through the page's controls: giving, choosing and removing plans, the switch, drawing, new limits, rounds and phrases, surprises, Undo and Redo, with a reload after every 500. A separate model checked the longest hold, refusals, meetings, limits, named speeds, warnings and the beats outside plans, and never disagreed. No step took more than about 0.2 s.
- **Saved work.** Links, songs and earlier songs from three older builds, two tabs editing in turn, a full store, and a link, a song and a list of earlier songs that were each cut short.
- **Phrases.** Empty, only punctuation, 120 letters, emoji, other alphabets, markup, and 6,000 random ones.
- **Sound.** The longest saved file, which has the right pitch on all 48 beats, and slow/listen.py.
- **Controls and looks.** Real keys, a stroke let go outside the grid, and edits while playing. "Give" showed whole at 1366 by 768 for about 9,500 offers beside two plans. No letter was left alone at 16 widths from 320 to 1,280.

### For the owner to decide

Most of these follow from a rule in README.md, but each could cost someone work. The likeliest come first.

1. **Should a shorter round or a lower limit lose drawn beats?** In Just Gran, draw on beats 10 to 12, and set the round to 8 and back to 16: those beats are walks. In "Wrong way, Theo", lower Theo's limit to 1× and raise it again: his −2× beats stay at −1×. Plans do come back. Nothing warns of it, and only Undo helps, until a reload.
2. **Should giving a plan wipe what's drawn after it?** In Just Gran, draw on beats 13 and 14, and give a plan from 1 to 7. Both become walks. The offer says "walk with Gran", but names only plans as things that it replaces.
3. **Should a surprise that someone liked be kept?** Press **Surprise me**, **Save sound**, and **Surprise me** again, and reload. The first surprise is gone, and isn't among the earlier songs. README.md says that this happens when another follows "straight away", but what counts is that the first wasn't changed, and not how long it was kept.
4. **Should putting a plan in tune forget its meeting?** In Just Gran, give a fourth up from 1, meeting on 12, forward only. Set the round to 8, turn on **Keep in tune**, give it, and set the round to 16. She now meets Gran on 8, where without the second giving she'd be back on 12.
5. **Should flipping the switch ever make a plan?** In Just Gran, set the fields as in 4, and draw 1⅓× for seven beats, three rides and one 1⅔×. Turn the switch on and off, and give nothing. A plan is now listed as in tune, and a round of 8 rewrites the drawn beats 5 to 7. README.md says both that a routine which matches the proposal counts as a plan, and that flipping "changes only the offer".
6. **Should the page say when saved work can't be read?** With the stored song cut short by hand, it opens on The announcement. With the stored list of earlier songs cut short, it lists none. Neither shows a message, and the page has no way to get them back, though the damaged text is kept in the browser. I found no way for the page to cause this itself.
