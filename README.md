# Talking Cartoon Faces

Give it a script with the start and end time of each word. It makes an animated SVG of faces that
speak those words, blink, raise their brows and glance at each other, and a CSV sheet of every
face's pose on every frame.

    stet build -o faces
    ./faces animate examples/walk.txt --svg walk.svg --sheet walk.csv
    ./faces sounds examples/walk.txt --fps 12
    ./faces chart > chart.svg

- `animate` writes the SVG, the sheet or both. Open the SVG in a web browser, where it loops.
  `--fps` sets the frames in each second (24 by default), `--no-captions` leaves out the speech
  balloons, and `-` in place of a file means standard input or output.
- `sounds` lists the sounds of each word, and those that were dropped for lack of frames. Its lines
  are script lines, so you can correct one and paste it back.
- `chart` draws the ten mouth shapes, with the name and an example of each sound.

It exits with 1 for a mistake in the script, 2 for a bad command line or a file that it can't read,
and 3 if it couldn't write.

## The script

    # Optional: the faces from left to right, including any that only listen.
    cast Mia, Mr Owl

    # A correction for the whole script.
    say Zoe = Z OW IY

    0.50 0.90 Mia: Zoe!
    1.40 1.55 Mr Owl: I
    1.55 1.80 read = R EH D  # a correction for this word alone
    1.80 2.30 *everything*.

Each word has a line: its start and end in seconds, its speaker if that has changed, and the word.
Faces may talk over each other, but one face's words can't overlap. The brows go up for a word that
ends in ? or !, or has stars around it. The sounds' names are ARPAbet's, as on the chart.

## The sheet

    frame,seconds,face,mouth,eyes,brows,gaze,word
    18,0.750,Mia,round,open,raised,right,"morning,"

`mouth` is a shape from the chart. `eyes` is open, half or shut, `brows` is level or raised, and
`gaze` is the viewer's left, ahead or right. Frames count from 0.

## What's proved

These hold for the poses that the sheet and the SVG are made from, for any words and frame rate:
- Every face has exactly one mouth shape on every frame.
- If a word's sounds include M, B or P, the lips are closed on a frame during that word. The word
  has at least as many closed frames as it has separate closures, or else all its frames are closed.
- A mouth rests on every frame that's wholly before its first word, after its last, or in a silence
  of 0.3 seconds or more.
- Every shape but closed and resting lips stays for a twelfth of a second, to the nearest frame.

When a word's frames are shared out, no other shape gets one while a closure goes without, and no
shape is dropped in favor of a less prominent one, closures aside. A shape can still be lost after
that, to a neighboring word's closure or because it would flicker.

Looking up a word that has a `say` correction gives that correction.

## What's only tested

- Guessing sounds from spelling. English being what it is, some guesses are wrong.
- Reading the script, including its corrections. That a face's words are in order and don't overlap
  is checked on every run.
- That no sound is dropped when there's room for all of them, and the list of dropped sounds.
- Blinks, brows, glances and speech balloons.
- Writing the sheet and the SVG, and that the two agree on every frame.
