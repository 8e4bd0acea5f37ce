# Reviews

## 2027-01-07, at 7387161

I found four bugs. All are in reading unusual input, and none is in `--follow-voice`.

### What I tried
- 1,200 generated scripts and recordings, in every kind of sample and at nine frame rates, with
  quiet runs of about 299, 300 and 301 ms, and samples on either side of loud. A separate model
  agreed on the trimmed words and the remarks. Mouths and dropped sounds matched those for the
  trimmed times typed by hand, and `--follow-voice` changed no other column of the sheet.
- 15,000 short scripts with odd names and words. None panicked. For the 5,813 that were accepted,
  `sounds` read back and the SVG was well formed.
- WAVs that were empty, cut short, joined or tagged; links, pipes and a full disk; and `sounds`
  piped into `animate`.
- The player's keys and bar in Chromium, at odd sample rates, and an hour of talk.
- 24 hours with 432,000 words, which took 12 s and 2.2 GB at 120 frames a second; 35 faces for an
  hour; and a word of 600,000 letters.

### Bugs, worst first
1. **Sound that follows an ID3 tag is lost without warning.** With WAVs a.wav of 2 seconds and b.wav
   of 3, and the script `0.5 0.9 Mia: hello`:

       { cat a.wav; printf 'TAG%125s' ''; cat b.wav; } > both.wav
       faces animate talk.txt --recording both.wav --svg talk.svg

   It should exit with 2, as it does without the tag. NOTES.md refuses a WAV with two lots of
   samples, and allows a tag only at its end. See also rule 11. It exited with 0, and the SVG was
   byte for byte that of a.wav alone. `sounds` misses the second take too, after either an ID3v1 or
   an ID3v2 tag.
2. **If lines end in a bare carriage return, a comment swallows the rest of the script.** Older Mac
   programs save text that way.

       printf '0.5 0.9 Mia: hello  # softly\r0.9 1.4 Ben: bye\r' | faces sounds -

   It should list both words, or refuse the script, as it does without the comment. It listed only
   "hello", and exited with 0. The `sounds` list of examples/walk.txt, saved that way, reads back as
   1 word of its 34.
3. **Some dashes before a number are ignored, so a correction reaches the wrong number.** Here the
   dash is a no-break hyphen, U+2011, which keeps a sign beside its number in a word processor.

       say 5 = F AY V
       0 1 Mia: ‑5

   It should be refused until "‑5" has its own correction, as it is with a plain hyphen or an en
   dash. NOTES.md says that a dash before a number is part of it. It was said as F AY V, so the lips
   don't close for "minus". Adding `say ‑5 = M AY N AH S F AY V` is refused as disagreeing with the
   first line, and that line by itself makes a plain 5 "minus five". U+2010, the figure dash and the
   em dash are ignored too, though the last may be wanted.
4. **A whole WAV is refused if it lacks its last padding byte and has an ID3 tag.** I used 16,001
   samples of 8-bit mono, followed at once by the tag. NOTES.md allows both things, and each works
   alone, so it should be read. It exited with 2, saying "it's cut short" for an ID3v1 tag, and "its
   header leaves out some of its bytes" for ID3v2. Zeros followed by a tag get that second message.

### For the owner to decide
These follow the written rules, or look deliberate, but could hurt.
- **Ending a word a little late undoes `--follow-voice` for it.** With voices at 0–0.5 and 2–2.5
  seconds, `0 2 Mia: hello` rests through the pause, but `0 2.01 Mia: hello` mouths through all of
  it, since the hush is now in its middle. Times taken by ear will often be 10 ms late.
- **One click can silence the faces.** With speech that peaks at 900 of 32,767, a single sample of
  32,000 made all of the speech a hush, and `animate --follow-voice` left the mouth resting with no
  warning. `sounds` does say "not heard". The other way about, adding a steady 40 to every sample,
  which nobody can hear, hid every hush.
- **The lips still move in a hush for M, B and P,** which is the open question in NOTES.md. In the
  pause above, `0.6 1.8 Mia: map` closes them twice, for a quarter of a second each.
- **A tab before # doesn't start a comment,** though a tab is a space everywhere else on a line.
  With no `cast` line, `0.9 1.4 Bob<tab># note: louder` makes a new face, "Bob # note", who says
  "louder" and the words after it. `cast Mia, Ben<tab># only listens` puts the comment in his name.
- **`sounds` doesn't list the cast.** If its whole list becomes the script, faces that only listen
  vanish, and the others may change places.
- **A word isn't mouthed from a frame whose middle is exactly its start.** That frame goes to the
  word that has just ended, though for samples a word covers its start and not its end. At 25 frames
  a second, this happens at 0.02, 0.06, 0.10 and so on, and NOTES.md doesn't say which is meant.
- **README.md's three limits give no warning.** "PTA" and "cupholder" never close the lips, "x*y"
  has no "times", and a bare "Ben:" is said by the face before.
