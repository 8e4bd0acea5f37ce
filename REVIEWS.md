# Reviews

## 2027-01-07, at 7387161

I found four bugs. All are in reading unusual input, and none is in `--follow-voice`.

### What I tried
- 1,200 generated scripts and recordings, in every kind of sample and at nine frame rates, with
  quiet runs of about 299, 300 and 301 ms, and samples on either side of loud. A separate model
  agreed on the trimmed words and the remarks. Mouths and dropped sounds matched those for the
  trimmed times typed by hand, and `--follow-voice` changed no other column of the sheet.
- 15,000 short scripts with odd names and words. None panicked. For the 5,813 that were accepted,
  `sounds` read back and the SVG was well formed.
- WAVs that were empty, cut short, joined or tagged; links, pipes and a full disk; and `sounds`
  piped into `animate`.
- The player's keys and bar in Chromium, at odd sample rates, and an hour of talk.
- 24 hours with 432,000 words, which took 12 s and 2.2 GB at 120 frames a second; 35 faces for an
  hour; and a word of 600,000 letters.

### Bugs, worst first
1. **Sound that follows an ID3 tag is lost without warning.** With WAVs a.wav of 2 seconds and b.wav
   of 3, and the script `0.5 0.9 Mia: hello`:

       { cat a.wav; printf 'TAG%125s' ''; cat b.wav; } > both.wav
       faces animate talk.txt --recording both.wav --svg talk.svg

   It should exit with 2, as it does without the tag. NOTES.md refuses a WAV with two lots of
   samples, and allows a tag only at its end. See also rule 11. It exited with 0, and the SVG was
   byte for byte that of a.wav alone. `sounds` misses the second take too, after either an ID3v1 or
   an ID3v2 tag.
2. **If lines end in a bare carriage return, a comment swallows the rest of the script.** Older Mac
   programs save text that way.

       printf '0.5 0.9 Mia: hello  # softly\r0.9 1.4 Ben: bye\r' | faces sounds -

   It should list both words, or refuse the script, as it does without the comment. It listed only
   "hello", and exited with 0. The `sounds` list of examples/walk.txt, saved that way, reads back as
   1 word of its 34.
3. **Some dashes before a number are ignored, so a correction reaches the wrong number.** Here the
   dash is a no-break hyphen, U+2011, which keeps a sign beside its number in a word processor.

       say 5 = F AY V
       0 1 Mia: ‑5

   It should be refused until "‑5" has its own correction, as it is with a plain hyphen or an en
   dash. NOTES.md says that a dash before a number is part of it. It was said as F AY V, so the lips
   don't close for "minus". Adding `say ‑5 = M AY N AH S F AY V` is refused as disagreeing with the
   first line, and that line by itself makes a plain 5 "minus five". U+2010, the figure dash and the
   em dash are ignored too, though the last may be wanted.
4. **A whole WAV is refused if it lacks its last padding byte and has an ID3 tag.** I used 16,001
   samples of 8-bit mono, followed at once by the tag. NOTES.md allows both things, and each works
   alone, so it should be read. It exited with 2, saying "it's cut short" for an ID3v1 tag, and "its
   header leaves out some of its bytes" for ID3v2. Zeros followed by a tag get that second message.

### For the owner to decide
These follow the written rules, or look deliberate, but could hurt.
- **Ending a word a little late undoes `--follow-voice` for it.** With voices at 0–0.5 and 2–2.5
  seconds, `0 2 Mia: hello` rests through the pause, but `0 2.01 Mia: hello` mouths through all of
  it, since the hush is now in its middle. Times taken by ear will often be 10 ms late.
- **One click can silence the faces.** With speech that peaks at 900 of 32,767, a single sample of
  32,000 made all of the speech a hush, and `animate --follow-voice` left the mouth resting with no
  warning. `sounds` does say "not heard". The other way about, adding a steady 40 to every sample,
  which nobody can hear, hid every hush.
- **The lips still move in a hush for M, B and P,** which is the open question in NOTES.md. In the
  pause above, `0.6 1.8 Mia: map` closes them twice, for a quarter of a second each.
- **A tab before # doesn't start a comment,** though a tab is a space everywhere else on a line.
  With no `cast` line, `0.9 1.4 Bob<tab># note: louder` makes a new face, "Bob # note", who says
  "louder" and the words after it. `cast Mia, Ben<tab># only listens` puts the comment in his name.
- **`sounds` doesn't list the cast.** If its whole list becomes the script, faces that only listen
  vanish, and the others may change places.
- **A word isn't mouthed from a frame whose middle is exactly its start.** That frame goes to the
  word that has just ended, though for samples a word covers its start and not its end. At 25 frames
  a second, this happens at 0.02, 0.06, 0.10 and so on, and NOTES.md doesn't say which is meant.
- **README.md's three limits give no warning.** "PTA" and "cupholder" never close the lips, "x*y"
  has no "times", and a bare "Ben:" is said by the face before.

## 2027-01-08, at 22ba244

I looked where the review above didn't, and found three more bugs. None loses data or panics. The
code hasn't changed, so its four still stand.

### What I tried
- About 50 pairs of a `say` line and a word that resembles its word, and 80 awkward spellings.
- 2,500 generated talks of up to four faces, with overlaps, ties and shuffled lines, at 12 frame
  rates. A separate model agreed on the brows and on where listeners look. Every open shape that
  `sounds` didn't list as dropped was in the sheet.
- Balloons and names as Chromium paints them, with capitals, markup and right-to-left text. Stars in
  every place in a word, and words that look like a spreadsheet's formulas.
- Looping films of a minute, ten minutes and an hour. Each painted 60 times a second, and its
  mouths, eyes and balloons matched the sheet on 200 random frames.
- The player, with near silence, huge floats, samples that resemble tags, 12 faces, and recordings
  past README.md's 450 MB.
- Runs that were killed while writing, two runs with one output, a recording that was replaced
  during a run, hard and dangling links, and bad options. No output was left half written.

### Bugs, worst first
1. **A correction for one word changes an unrelated word that ends in n't.**

       say CA = K AE L IH F AO R N Y AH
       0 1 Mia: can't

   It should be K AE N T, as it is without the first line, since "can't" is no form of "CA". It was
   K AE L IH F AO R N Y AH N T, with exit 0. `say AI = EY AY` changes "ain't" in the same way, and
   the name Wo changes "won't". Yet `say can` doesn't reach "can't". The proved rule about endings
   allows all this, since it goes by the letters alone.
2. **A balloon cuts off words in capitals.**

       0 0.3 Mia: HOW
       0.3 0.6 MUCH
       0.6 0.9 HOMEWORK
       0.9 1.2 NOW?

   The words should be whole and inside their balloon. In Chromium, they're 292 units wide in a
   balloon of 268, and the H and the ? are partly cut off, so it reads "OW MUCH HOMEWORK NOW". Names
   spill over too: GRANDMA WOODHOUSE and COMMANDER MCDONOUGH overlap when they stand side by side.
3. **Stress on the last part of a word leaves a stray star in the balloon.** `0 1 Mia: well—*no*`
   should show `well—no`, since NOTES.md leaves out the stars that mark stress. It showed
   `well—*no`. Likewise `thir*teen*` showed `thir*teen`, though `*thir*teen` shows `thirteen`.
   NOTES.md does keep a star within a word, but here the other star of the pair is taken for stress.

### For the owner to decide
- **Marks that look alike count as different.** With no `cast` line, "Mrs O'Neil" and "Mrs O’Neil"
  become two faces, though in a word the two apostrophes are the same. `say Jean-Luc` misses that
  name typed with a no-break hyphen, which is then guessed. Neither gives a warning.
- **A `say` line can't tell apart words that differ only in the marks around them.** Mending "-x"
  with `say -x` puts "minus" before every plain x, and `say No. = N AH M B ER` closes the lips for
  every "no". Lines for both π and -π, or for 5' and 5", are refused as disagreeing.
- **`animate` gives no warning of a film that's too large to play.** It exited with 0 for 60 and 90
  minutes of 16-bit stereo at 44,100 samples a second. The first said "Can't play" after 20 seconds
  of loading, and the second crashed Chromium's tab.
- **Stress in the middle of a word isn't seen.** `ba*na*na` and `wait—*now*—please` keep both stars
  and level brows. In `*very very good*`, the brows drop for the middle word.
- **A higher frame rate can lose a short word.** At 60 frames a second, `1 1.07 Mia: I` is said with
  a resting mouth, and an "in" as brief as that, after "him", is said with closed lips.
- **`faces sounds talk.txt > talk.txt` empties the script.** The shell does that before the program
  starts, but README.md invites pasting the list back and doesn't warn of it.
