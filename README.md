# Talking Cartoon Faces

Give it a script with the start and end time of each word. It makes an animated SVG of faces that
speak those words, blink, raise their brows and glance at each other, and a CSV sheet of every
face's pose on every frame.

    stet build -o faces
    ./faces animate examples/walk.txt --svg walk.svg --sheet walk.csv
    ./faces sounds examples/walk.txt --fps 12
    ./faces animate talk.txt --recording talk.wav --svg talk.svg
    ./faces animate talk.txt --recording talk.wav --follow-voice --svg talk.svg
    ./faces chart > chart.svg

- `animate` writes the SVG, the sheet or both. Open the SVG in a web browser, where it loops, or
  with `--recording` waits for you to play it. `--fps` sets the frames in each second (24 by
  default), `--no-captions` leaves out the speech balloons, and `-` in place of a file means
  standard input or output.
- `sounds` lists the sounds of each word, and those that were dropped for lack of frames. Its lines
  are script lines, so you can correct one and paste it back. With `--recording` it checks your
  times too.
- `chart` draws the ten mouth shapes, with the name and an example of each sound.
  examples/chart.svg is a copy.

It exits with 1 for a mistake in the script, 2 for a bad command line or a file that it can't read,
and 3 if it couldn't write.

## The script

    # Optional: the faces from left to right, including any that only listen.
    cast Mia, Mr Owl

    # A correction for the whole script.
    say Zoe = Z OW IY

    0.50 0.90 Mia: Zoe!
    1.40 1.55 Mr Owl: I
    1.55 1.80 read = R EH D  # a correction for this word alone
    1.80 2.30 *everything*.

Each word has a line: its start and end in seconds, its speaker if that has changed, and the word.
Faces may talk over each other, but one face's words can't overlap. The brows go up for a word that
ends in ? or !, or has stars around it. The sounds' names are ARPAbet's, as on the chart.

A line ends with a line feed, a carriage return, both as CR LF, U+0085, U+2028 or U+2029. One script
may mix them.

A `say` line also covers its word with an ending, as in "Zoe's", and as a part of a joined word, as
in "Zoe—wait!". A correction for the whole word comes first. In ain't, can't, don't, shan't and
won't, the n't isn't an ending, so `say do` doesn't reach "don't", though `say is` reaches "isn't".

On a word's line, the sounds follow the last equals sign, if that has a space on at least one side
and something besides a comment after it. On a `say` line they follow the last one, however it's
spaced. Any other equals sign belongs to the word, so "x=y" and "=" are words that need correcting.

Three limits to watch for:
- "-x", "x*y" and "a/b" are guessed without their signs, so there's no "minus", "times" or "over".
- A guess can miss a P, as it does in "PTA", "cupholder" and "tophat".
- Without a `cast` line, a new speaker's bare "Ben:" is taken for a word. The face before says it,
  and what follows.

## The recording

`--recording` takes an uncompressed WAV of up to 24 hours, within that format's own limit of 4 GiB:
mono or stereo, 8,000 to 192,000 samples a second, with 8, 16, 24 or 32-bit integers or 32-bit
floats. It may be `-`, unless the script is too. It begins at the script's time 0, and a word that
ends after it is a mistake in the script. It may end in ID3 tags, but two WAV files that were joined
end to end are refused, with or without a tag between them.

**Playing.** The SVG holds every sample, so it's a third larger than the WAV, and needs no other
file. The film and the sheet last at least as long as the recording. The button and the space bar
play and pause. Click or drag on the bar to move, or go two seconds with the left and right arrow
keys. The film stops on its last frame, and playing then starts it again.

**Where the sound plays.** Open the SVG file itself in a web browser, with JavaScript on.
- It won't play where it's treated as a picture: on a slide, in a document, in an `<img>` on a page,
  or in a picture viewer, an editor or a file's preview. Those show the first frame at most, and the
  controls do nothing. A site that you upload it to may block or remove its script, too.
- Five minutes of 16-bit stereo at 44,100 samples a second opens in about two seconds. Chromium also
  loaded 45 minutes of that, but not 55, so keep the WAV under about 450 MB. If the browser refuses
  the sound, "Can't play" replaces the time. No other browser has been tried.

**Checking your times.** `sounds` marks a word during which nothing is loud, and after the words it
lists each loud stretch of 0.3 seconds or more that has no word. *Loud* is more than a thirtieth of
the recording's loudest sample.

    0.400 0.600 Mia: I = AY  # not heard
    # 0.600 0.900 heard, but no word

These remarks go by loudness alone, so music or noise misleads them. They change no pose and no exit
code.

**Stopping the mouths with the voices.** If you end each word where the next begins, pauses fall
inside words. Give `--follow-voice` to `animate` or `sounds`, along with `--recording`, and the
mouths stop for them. A *hush* is a whole run of 300 or more milliseconds with no loud sample.
The hushes cut a word into *pieces*, its stretches that are in no hush.
- A word is mouthed from the start of its first piece of 200 ms or more to the end of its last such
  piece, through any hush between them. Its shapes are fitted as if you had typed those times.
- With no piece that long, it's fitted to its longest piece, the earliest in a tie.
- A word that lies wholly in a hush isn't mouthed. But the lips always close for M, B and P, so they
  still do here, and rest for the word's other sounds.

So a word may end a little after the next voice starts, or start a little before the last one stops.
But loudness can't tell whose sound it is, which leaves two limits:
- Times that are 0.2 seconds out, or more, aren't helped. The mouth then talks through the pause.
- A very short word may land on the wrong side of its pause, if its piece there is the longer one.

Everything but the mouths goes by your own times. `sounds` prints those too, with the same remarks
about what's heard, and lists the sounds that this film drops.

    0.500 0.900 Mia: hello = HH EH L OW  # drops HH EH L OW; not heard
    0.900 1.200 Mia: map = M AE P  # drops AE; not heard

This too goes by loudness alone, so background music hides a hush, and a very soft voice can pass
for one. Nor is there a hush while any other face is heard.

## The sheet

    frame,seconds,face,mouth,eyes,brows,gaze,word
    18,0.750,Mia,round,open,raised,right,"morning,"

`mouth` is a shape from the chart. `eyes` is open, half or shut, `brows` is level or raised, and
`gaze` is the viewer's left, ahead or right. Frames count from 0.

## What's proved

The rules about poses hold for any words and frame rate. They go by each word's sounds, so they
can't help if a guess misses an M, B or P. What comes before and after the proved code is only
tested: reading the files, deciding which samples are loud, handing on the right words, length and
hushes, and writing the sheet, the SVG and the messages.

A *hold* is a twelfth of a second, to the nearest frame, and at least one frame. An exact half
rounds down. A *closure* is an M, B or P, or several in a row, as in "jump".

**The film.** Every face has exactly one mouth shape on every frame. The film ends on the first
whole second that's at least half a second after the last word, and not before the recording ends.

**Mouths.** With `--follow-voice`, a word's times here and under **Words** are those that the hushes
leave it.
- If a word has a closure, the lips are closed on a frame during that word. It has a closed frame
  for each closure, or else all its frames are closed.
- The lips start to close only during a word that has a closure.
- A mouth rests on every frame that's wholly before its first word, after its last, or in a silence
  of 0.3 seconds or more.
- In a shorter pause it keeps its shape, unless a closure takes the frame, or the pause is beside a
  word that lies wholly in a hush.
- Every shape but closed and resting lips stays for at least a hold.

**Words.** A word has the frames whose middles fall within it, less any that a neighbor too brief to
have a frame takes for its closure. Half a hold is rounded up here.
- Those frames show the shapes of the word's sounds, in order, and no others. Sounds in a row that
  look alike share a shape, which counts as the most noticeable of them.
- When frames are short, closures are kept first. Next comes the most noticeable shape between each
  two closures, and then the rest. Within those last two groups, the more noticeable shape is kept
  first. The earlier shape wins any tie.
- After half a hold for each closure, the word shows as many other shapes as it has holds left for.
  So with room for one, the lips open, and with room for all, none is dropped.
- If the word has half a hold for each closure, each lasts at least that long. If it also has a hold
  between each two, each is seen by itself. With less, two may run together.

There are two exceptions. A word with no closure and less than a hold may just keep the shape that
came before it, even if that's closed lips. And a word that lies wholly in a hush keeps its
closures, but rests in place of every other shape.

**Following the voice.**
- The hushes that are found are exactly the whole runs of 300 or more quiet milliseconds.
- For the mouth, a word runs from its first piece of 200 ms or more to its last. Failing that, it
  has its longest piece, the earliest in a tie. A word that lies wholly in a hush keeps its times.
- A mouth rests on every frame that's wholly in a hush, except to close for a word that lies wholly
  in that hush and has an M, B or P. The one exception is a hush between two pieces of one of its
  words that each last 200 ms or more.
- Whatever the hushes, the lips close during your own times for each word that has an M, B or P.

**Sounds.** Each sound's shapes, and how noticeable it is, match the list in src/sound_rules.stet.
That list was written from the chart and NOTES.md, apart from the table that the program uses.

**Glances.** Whenever a word is being said, there's one talking face that all the others look
toward. A face still counts as talking in a pause of under 0.3 seconds. Which face that is, when
several are talking, is only tested, and so is where that face looks.

**Corrections.** In a script that's accepted, a word gets the first of these that it has:
- its own correction
- the sounds of a `say` line for that word, anywhere in the script
- the sounds of a `say` line for the word without its ending, and then the ending's sounds

Splitting a line, reading the sounds' names, deciding which spellings are the same word, the list of
endings, and that words such as "can't" have none, are only tested.

**Times and the recording.**
- A recording's length is that of its samples, rounded up to the millisecond.
- If any word ends after that, the first such line of the script is found. Otherwise none is.
- A word counts as heard exactly when there's a loud sample during it.
- A stretch that's "heard, but no word" begins and ends on loud samples at least 0.3 seconds apart,
  and overlaps no word. That every such stretch is found, whole and in order, is only tested.

## What's only tested

- Guessing sounds from spelling. English being what it is, some guesses are wrong.
- That each part of a joined word takes its `say` line, which is tried on generated words.
- That each line of a script becomes a word with the right text, times and speaker, however it ends,
  and that mistakes are refused.
- How a word's spare frames are shared among its shapes, and the list of dropped sounds.
- That listeners look at the face that cut in, and in a silence at the one that finished last. Both
  are compared with a plain model on generated talk.
- That a speaker looks at the face that was heard last, or at one that's still talking. The choice
  is proved right once the turns are in order, but putting them in order isn't.
- Blinks, brows and speech balloons.
- The command line, and that no output overwrites the script, the recording or the other output.
- That each kind of WAV is read whole, that others are refused, and that the SVG holds every sample.
- That a recording by itself changes no pose, and that faces only blink in the frames that it adds.
  This is tried on generated talk.
- That `--follow-voice` changes only the mouths and the dropped sounds, and that a mouth moves just
  as if you had typed the times that are left. The poses are compared on generated talk and hushes.
- The remarks of `sounds`, which are compared with a plain model on generated recordings, and that
  a list with remarks reads back.
- The player. test/sound.py and test/controls.py use its keys, button and bar in Chromium, and
  compare each face's mouth, eyes, brows and gaze with the sheet, at the time that the sound has
  reached. They listen to each kind of sample and to five minutes of stereo, and move about in a
  film of an hour. They're skipped if there's no Chromium.
- That each line from `sounds` reads back, which is tried on generated names and words.
- That the sheet lists the poses, which is tried on generated talk.
- That the SVG shows what the sheet says. test/picture.py plays every frame of two scripts at five
  frame rates, and checks that each face shows just the chart's drawing for its mouth, along with
  its eyes, brows, gaze and balloon. test/browser.py has Chromium paint each mouth and each kind of
  eyes, and pause on every frame of a short film. It's skipped if there's no Chromium. Both need
  python3. No other browser is tried.
- That the words fit their balloon, and each name its face. test/lettering.py has Chromium measure
  narrow and wide characters at lengths of up to 500, and English letters in a wider font too. It's
  skipped if there's no Chromium. Wide text gets smaller letters, so a very long word is tiny.
- That each drawing looks like its name was judged by eye. A test holds the chart to
  examples/chart.svg, so save that again, and look at it, if you change a drawing.

## What's checked on every run

A face's words are in order and don't overlap, and each ends after it starts and has some sound. The
hushes are in order and apart. An index or a sum that the compiler couldn't prove safe is checked
too, and stops the program if it's out of range. The proofs cover the runs that finish.
