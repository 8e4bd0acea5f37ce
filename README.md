# Talking Cartoon Faces

This program is for a teacher who is making a cartoon conversation. You give it a script with the
start and end time of each word. It makes an animated SVG of faces that speak those words, blink,
raise their brows and glance at each other, and a CSV sheet of every face's pose on every frame.

## An example

The script examples/walk.txt has three friends setting out on a walk. These are its first words:

    0.50 0.72 Mia: Good
    0.72 1.17 morning,
    1.29 1.67 Ben!

Run these commands in the project's folder, to build the program and make the film:

    stet build -o faces
    ./faces animate examples/walk.txt --svg walk.svg --sheet walk.csv

Open walk.svg in a web browser, where it plays for 15 seconds and starts again. The sheet, walk.csv,
opens in a spreadsheet. In these rows, Mia starts to say "morning" while the others look at her:

    frame,seconds,face,mouth,eyes,brows,gaze,word
    ...
    17,0.709,Mia,closed,open,raised,right,"morning,"
    17,0.709,Ben,rest,open,level,left,
    17,0.709,Zoe,rest,open,level,left,
    18,0.750,Mia,round,open,raised,right,"morning,"

The program guesses each word's sounds from its spelling, and drops some if there are too few frames
to show them all. This command lists what it chose:

    ./faces sounds examples/walk.txt

The list begins:

    0.500 0.720 Mia: Good = G UH D  # drops G
    0.720 1.170 Mia: morning, = M AO R N IH NG
    1.290 1.670 Mia: Ben! = B EH N

## The commands

- `animate` writes the SVG, the sheet or both. `--no-captions` leaves out the speech balloons.
- `sounds` lists the sounds of each word, and those that `animate` would drop. Its lines are script
  lines, so you can correct one and paste it back.
- `chart` prints an SVG of the ten mouth shapes, with the name and an example of each sound.
  examples/chart.svg is a copy.

For `animate` and `sounds`, `--fps` sets the frames in each second, which is 24 by default. A `-` in
place of a file means standard input or output.

The program exits with 1 for a mistake in the script, 2 for a bad command line or a file that it
can't read, and 3 if it couldn't write.

## The script

    # Optional: the faces from left to right, including any that only listen.
    cast Mia, Mr Owl

    # A correction for the whole script.
    say Zoe = Z OW IY

    0.50 0.90 Mia: Zoe!
    1.40 1.55 Mr Owl: I
    1.55 1.80 read = R EH D  # a correction for this word alone
    1.80 2.30 *everything*.

Each word has a line: its start and end in seconds, its speaker if that has changed, and the word.
Faces may talk over each other, but one face's words can't overlap. The brows go up for a word that
ends in ? or !, or has stars around it. The sounds' names are ARPAbet's, as on the chart.

A line ends with a line feed, a carriage return, both as CR LF, U+0085, U+2028 or U+2029. One script
may mix them.

A `say` line also covers its word with an ending, as in "Zoe's", and as a part of a joined word, as
in "Zoe—wait!" or "ex-Zoe's". A correction for the whole word comes first. The *endings* are 's, 'm,
'd, 'll, 're, 've and n't, one at a time, so `say Zoe` doesn't reach "Zoes" or "Zoe'd've". In ain't,
can't, don't, shan't and won't, the n't isn't an ending, so `say do` doesn't reach "don't", though
`say is` reaches "isn't".

On a word's line, the sounds follow the last equals sign, if that has a space on at least one side
and something besides a comment after it. On a `say` line they follow the last one, however it's
spaced. Any other equals sign belongs to the word, so "x=y" and "=" are words that need correcting.

## The sheet

The sheet has a row for each face on each frame, and frames count from 0. `mouth` is a shape from
the chart. `eyes` is open, half or shut, `brows` is level or raised, and `gaze` is the viewer's
left, ahead or right.

## The recording

If you have recorded the voices, add `--recording` and the name of your file to `animate` or
`sounds`. It has to be an uncompressed WAV, of a kind that's listed under [Limits](#limits). It may
be `-`, unless the script is too. It begins at the script's time 0, and a word that ends after it is
a mistake in the script.

**Playing.** Open the SVG file itself in a web browser, with JavaScript on, where it waits for you
to play it. It holds every sample, so it's a third larger than the WAV, and needs no other file. The
film and the sheet last at least as long as the recording. The button and the space bar play and
pause. Click or drag on the bar to move, or go two seconds with the left and right arrow keys. The
film stops on its last frame, and playing then starts it again.

**Checking your times.** `sounds` marks a word during which nothing is loud, and after the words it
lists each loud stretch of 0.3 seconds or more that has no word. *Loud* is more than a thirtieth of
the recording's loudest sample. The remarks change no pose and no exit code, and look like this:

    0.400 0.600 Mia: I = AY  # not heard
    # 0.600 0.900 heard, but no word

**Stopping the mouths with the voices.** If you end each word where the next begins, pauses fall
inside words. Give `--follow-voice` to `animate` or `sounds`, along with `--recording`, and the
mouths stop for them. A *hush* is a whole run of 300 or more milliseconds with no loud sample.
The hushes cut a word into *pieces*, its stretches that are in no hush.
- A word is mouthed from the start of its first piece of 200 ms or more to the end of its last such
  piece, through any hush between them. Its shapes are fitted as if you had typed those times.
- With no piece that long, it's fitted to its longest piece, the earliest in a tie.
- A word that lies wholly in a hush isn't mouthed. But the lips always close for M, B and P, so they
  still do here, and rest for the word's other sounds.

So a word may end a little after the next voice starts, or start a little before the last one stops.
Everything but the mouths goes by your own times. `sounds` prints those too, with the same remarks
about what's heard, and lists the sounds that this film drops:

    0.500 0.900 Mia: hello = HH EH L OW  # drops HH EH L OW; not heard
    0.900 1.200 Mia: map = M AE P  # drops AE; not heard

## Limits

**Scripts and names**
- Times have to be within 24 hours, and the frame rate is a whole number from 1 to 120.
- Without a `cast` line, a new speaker's bare "Ben:" is taken for a word. The face before says it,
  and what follows.
- After a word, a # with a tab beside it doesn't start a comment. Put a plain space on each side.
- The straight and curly apostrophes make two names, so "Mrs O'Neil" isn't "Mrs O’Neil".

**Guesses and corrections**
- A guess can miss a P, as it does in "PTA", "cupholder" and "tophat".
- Punctuation beside letters is silent, even in algebra. `-x`, `x*y` and `a/b` are guessed without
  their signs, so there's no "minus", "times" or "over".
- `say -x` and `say No.` also reach "x" and "no". Correct such a word on its own line instead.
- `say Jean-Luc` misses that name if it's typed with another kind of hyphen.
- Of the dashes before a number, the hyphens U+2010 and U+2011, the figure dash and the em dash are
  ignored, as are some rarer ones, so `say 5` also reaches "—5". For a minus sign, use a plain
  hyphen or an en dash.

**Stress and balloons**
- `thir*teen*` leaves a star in the balloon, which shows `thir*teen`.
- `ba*na*na` isn't stress. It keeps both stars, and they don't raise the brows.
- A very long word or name shrinks to fit on one line, and doesn't wrap. Past about 45 letters, or
  30 W's, you have to zoom in to read it.

**Saving**
- `sounds` prints no `cast` line, so its list loses the faces' order and the silent listeners.
- `sounds s.txt >> s.txt` prints into the script, and `>` empties it. Save the list somewhere else.
- If x is a new file, `--svg x --sheet ./x` is refused only after the SVG is written.

**WAV files**
- A recording is mono or stereo, at 8,000 to 192,000 samples a second, with 8, 16, 24 or 32-bit
  integers or 32-bit floats. It may last up to 24 hours, within the format's own limit of 4 GiB.
- Two WAV files that were joined end to end are refused, with or without a tag between them.
- A WAV may end in ID3 tags, but it's refused if the first follows zeros or a missing padding byte.

**Loudness**
- The remarks of `sounds` and the hushes go by loudness alone. Music or noise misleads the remarks
  and hides a hush, and a very soft voice can pass for one. Nor is there a hush while any other face
  is heard.
- One loud click can turn all the speech into a hush.
- Loudness can't tell whose sound it is, so `--follow-voice` doesn't help times that are 0.2 seconds
  out, or more. The mouth then talks through the pause.
- A very short word may land on the wrong side of its pause, if its piece there is the longer one.

**Playing the sound**
- A film with sound won't play where it's treated as a picture: on a slide, in a document, in an
  `<img>` on a page, or in a picture viewer, an editor or a file's preview. Those show the first
  frame at most, and the controls do nothing. A site that you upload it to may block or remove its
  script, too.
- Keep the WAV under about 450 MB. Five minutes of 16-bit stereo at 44,100 samples a second opens in
  about two seconds. Chromium also loaded 45 minutes of that, but not 55. If the browser refuses the
  sound, "Can't play" replaces the time. No other browser has been tried.

## What's proved

The compiler proves the rules in this section for every input, where a test tries only some.
`stet prove` checks the proofs, and `stet test --scripts` runs the tests.

The rules about poses hold for any words and frame rate. They go by each word's sounds, so they
can't help if a guess misses an M, B or P. What comes before and after the proved code is only
tested: reading the files, deciding which samples are loud, handing on the right words, length and
hushes, and writing the sheet, the SVG and the messages.

A *hold* is a twelfth of a second, to the nearest frame, and at least one frame. An exact half
rounds down. A *closure* is an M, B or P, or several in a row, as in "jump".

**The film.** Every face has exactly one mouth shape on every frame. The film ends on the first
whole second that's at least half a second after the last word, and not before the recording ends.

**Mouths.** With `--follow-voice`, a word's times here and under **Words** are those that the hushes
leave it.
- If a word has a closure, the lips are closed on a frame during that word. It has a closed frame
  for each closure, or else all its frames are closed.
- The lips start to close only during a word that has a closure.
- A mouth rests on every frame that's wholly before its first word, after its last, or in a silence
  of 0.3 seconds or more.
- In a shorter pause it keeps its shape, unless a closure takes the frame, or the pause is beside a
  word that lies wholly in a hush.
- Every shape but closed and resting lips stays for at least a hold.

**Words.** A word has the frames whose middles fall within it, less any that a neighbor too brief to
have a frame takes for its closure. Half a hold is rounded up here.
- Those frames show the shapes of the word's sounds, in order, and no others. Sounds in a row that
  look alike share a shape, which counts as the most noticeable of them.
- When frames are short, closures are kept first. Next comes the most noticeable shape between each
  two closures, and then the rest. Within those last two groups, the more noticeable shape is kept
  first. The earlier shape wins any tie.
- After half a hold for each closure, the word shows as many other shapes as it has holds left for.
  So with room for one, the lips open, and with room for all, none is dropped.
- If the word has half a hold for each closure, each lasts at least that long. If it also has a hold
  between each two, each is seen by itself. With less, two may run together.

There are two exceptions. A word with no closure and less than a hold may just keep the shape that
came before it, even if that's closed or resting lips. And a word that lies wholly in a hush keeps
its closures, but rests in place of every other shape.

**Following the voice.**
- The hushes that are found are exactly the whole runs of 300 or more quiet milliseconds.
- For the mouth, a word runs from its first piece of 200 ms or more to its last. Failing that, it
  has its longest piece, the earliest in a tie. A word that lies wholly in a hush keeps its times.
- A mouth rests on every frame that's wholly in a hush, except to close for a word that lies wholly
  in that hush and has an M, B or P. The one exception is a hush between two pieces of one of its
  words that each last 200 ms or more.
- Whatever the hushes, the lips close during your own times for each word that has an M, B or P.

**Sounds.** Each sound's shapes, and how noticeable it is, match the list in src/sound_rules.stet.
That list was written from the chart and NOTES.md, apart from the table that the program uses.

**Glances.** Whenever a word is being said, there's one talking face that all the others look
toward. A face still counts as talking in a pause of under 0.3 seconds. Which face that is, when
several are talking, is only tested, and so is where that face looks.

**Corrections.** In a script that's accepted, a word gets the first of these that it has:
- its own correction
- the sounds of a `say` line for that word, anywhere in the script
- the sounds of a `say` line for the word without its ending, and then the ending's sounds

Splitting a line, reading the sounds' names, deciding which spellings are the same word, the list of
endings, and that words such as "can't" have none, are only tested.

**Times and the recording.**
- A recording's length is that of its samples, rounded up to the millisecond.
- If any word ends after that, the first such line of the script is found. Otherwise none is.
- A word counts as heard exactly when there's a loud sample during it.
- A stretch that's "heard, but no word" begins and ends on loud samples at least 0.3 seconds apart,
  and overlaps no word. That every such stretch is found, whole and in order, is only tested.

## What's only tested

**Scripts and sounds**
- Guesses are tried on sample words and generated letters. English being what it is, some guesses
  are wrong.
- Tests check that each line of a script becomes a word with the right text, times and speaker,
  however it ends, and that mistakes are refused.
- Generated names and words check that each part of a joined word takes its `say` line, and that
  each line from `sounds` reads back.

**Poses**
- Tests cover blinks, brows and speech balloons, how a word's spare frames are shared among its
  shapes, and the list of dropped sounds.
- Listeners look at the face that cut in, and in a silence at the one that finished last. Both rules
  are compared with a plain model on generated talk.
- A speaker looks at the face that was heard last, or at one that's still talking. The choice is
  proved right once the turns are in order, but putting them in order is only tested.
- Generated talk checks that the sheet lists the poses.

**Files and recordings**
- Tests cover the command line, and check that `animate` refuses to overwrite the script, the
  recording or its other output.
- They check that each kind of WAV is read whole, that others are refused, and that the SVG holds
  every sample.
- Generated talk checks that a recording by itself changes no pose, and that faces only blink in the
  frames that it adds.
- Generated talk and hushes check that `--follow-voice` changes only the mouths and the dropped
  sounds, and that a mouth moves just as if you had typed the times that are left.
- The remarks of `sounds` are compared with a plain model on generated recordings, and a list with
  remarks is read back.

**The picture and the player.** These scripts need python3. Those that use Chromium are skipped if
it isn't installed, and no other browser is tried.
- test/picture.py checks that the SVG shows what the sheet says, on every frame of two scripts at
  five frame rates. Each face has to show just the chart's drawing for its mouth, along with its
  eyes, brows, gaze and balloon.
- test/browser.py has Chromium paint each mouth and each kind of eyes, and pause on every frame of a
  short film.
- test/lettering.py checks that the words fit their balloon, and each name its face. Chromium
  measures narrow and wide characters at lengths of up to 500, and English letters in a wider font
  too.
- test/sound.py and test/controls.py use the player's keys, button and bar in Chromium, and compare
  each face's mouth, eyes, brows and gaze with the sheet, at the time that the sound has reached.
  They listen to each kind of sample and to five minutes of stereo, and move about in a film of an
  hour.

Whether each drawing looks like its name was judged by eye. A test holds the chart to
examples/chart.svg, so save that again, and look at it, if you change a drawing.

## What's checked on every run

A face's words are in order and don't overlap, and each ends after it starts and has some sound. The
hushes are in order and apart. An index or a sum that the compiler couldn't prove safe is checked
too, and stops the program if it's out of range. The proofs cover the runs that finish.
