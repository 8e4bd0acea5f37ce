# Notes

README.md defines a *hold*, a *closure*, a *hush* and a *piece*, and lists the program's limits.

## Rules that must always hold
1. The lips close for every M, B and P among a word's guessed or corrected sounds, during that word.
2. When time is short, other shapes give way before the closures do. The most noticeable shape
   between each two closures outlasts the word's other shapes. Among those, and among the rest, the
   least noticeable goes first, and in a tie the earlier one stays. From most to least noticeable:
   - the strong vowels
   - F, V and W
   - the weak vowels, which are AH, ER and IH
   - L, TH, DH, S, Z, SH, ZH, CH and JH
   - T, D, N, R and Y
   - K, G, NG, HH and the ends of the sliding vowels, which are AW, AY, EY, OW and OY
3. A mouth rests during a long silence between its face's words.
4. Every frame has exactly one mouth shape for each face, and the picture shows what the sheet says.
5. No open mouth flickers past in less than a hold. The shape before it stays instead.
6. A correction always beats the guess for a word that it reaches, or for a part of a joined word.
7. A face that's listening looks toward the one that's speaking.
8. If a word has half a hold, rounded up, for each closure, and a hold between each two, each
   closure is seen by itself, for at least that half hold.
9. What `sounds` prints reads back, remarks and all, with the same speakers, times, words and
   sounds. It may lose the faces' order and the silent listeners.
10. Playing, paused or just moved, the picture shows the sheet's poses for the moment that the sound
    has reached, however long the film.
11. The program never cuts off or overwrites the recording, and leaves out no sound and no word's
    line without a refusal.
12. With `--follow-voice`, a mouth talks in a hush only between two pieces of its word that each
    last 200 ms or more. In any other hush it only rests, or closes as rule 1 asks.
13. `--follow-voice` changes only the mouths and the dropped sounds.
14. Every balloon and name is drawn whole, however small that makes it. The words are inside their
    balloon, and each name is within its own face's width.

## Other rules that a user would notice

### The script
- Times are rounded to the nearest millisecond.
- Names ignore case and the kind or number of spaces within them. With no `cast` line, faces stand
  in the order in which the script names them. With one, any other name is a mistake.
- A word that looks like a mistyped speaker is refused, as "Ben:hello" is, or "Ben:" once there's a
  face called Ben. To have it said, put its speaker before it. Any other word that ends in a colon,
  such as "these:", needs no speaker.
- A comment is a line that starts with #, or follows a # that has a plain space on each side. So
  `sounds` lists the word "#" as `#= HH AE SH`, and puts a no-break space after a lone # in a name.
- A control character in a script, other than a tab or another kind of space, is read as U+FFFD.
  `sounds` lists a tab within a name as a space, and keeps marks that set the direction of text.

### Guesses and corrections
- A word with digits, signs or letters outside the English alphabet is refused until it has a
  correction for the whole of it, since a wrong guess could miss an M, B or P. So `say 3` and
  `say 5` don't save "3.5". Accents are fine.
- A word with no vowels, such as BBC, is spelled out, unless it's a noise. The noises are hm,
  hmm, mm, sh, shh, psst and any such word with a letter three times running, as in "brrr". So "brr"
  and "pfft" are spelled out.
- A `say` line ignores case, and punctuation around a word or before its ending, as in "Jr.'s". Two
  that disagree are a mistake.
- A plain hyphen, an en dash or a dot before a number is part of it, so 5, -5 and .5 each need their
  own correction. So does each word that's only punctuation, such as / or -.
- A word's parts are joined by any silent punctuation but an apostrophe. Each is looked up alone, so
  `say Zoe-Ann` doesn't reach "Zoe-Ann—wait", and a part that no `say` line reaches is guessed.

### Frames and mouths
- A frame belongs to the word that's being said at its middle. If its middle is exactly where two
  words meet, it belongs to the earlier one.
- A word that's too brief to have a frame closes the lips for its M, B or P on the frame in which it
  starts.
- With `--follow-voice`, a word that lies wholly in a hush closes the lips on the frames where it
  would if it were mouthed.

### Eyes, brows and balloons
- A face blinks every two to five seconds. Its eyes shut for a twelfth of a second, with an exact
  half frame rounded up. The same script always gives the same film.
- A face raises its brows as it starts to speak after 1.5 seconds of silence.
- A speaker looks at whichever of the earlier speakers finishes last, and at the audience in the
  middle of a long phrase.
- When two speak at once, the others look at the one who cut in, or at the one on the right if both
  began together. A speaker keeps their attention through a pause of under 0.3 seconds, unless
  another face starts a word in it, and then going on counts as cutting in.
- Half a second into a silence, all the faces look ahead, as in the frames that a recording adds.
- A speech balloon has the face's latest word, and goes half a second after that word ends.
- A balloon leaves out the stars at either end of a word, and one that closes the stress on its
  start, as in `*un*happy`. It keeps any other star within a word, as in `2*3`, and a lone one.
- In a font other than Arial, or in another alphabet, a balloon's words or a name may be squeezed or
  stretched a little.

### Files and messages
- In the sheet, a cell that a spreadsheet would run as a formula gets a ' before it, as "=" does.
- An output of `animate` that would overwrite the script, the recording or the other output is
  refused, even if it's the same file by way of `-`. `sounds` won't print into the recording either.
  But the shell's `>` empties a file before the program starts, and two names for one new file are
  only recognized once the SVG is written.
- A fault in the recording is reported before any in the script, and a word that ends after the
  recording is reported after the script's other mistakes. None of these runs writes anything.

### The recording
- A WAV's chunks may come in any order, and one with no samples has a length of 0. Its last chunk
  may be followed by zeros, or at once by an ID3 tag and then only zeros and other tags. That chunk
  may lack its padding byte if no tag follows. A WAV is refused if:
  - it's smaller than its header or any chunk says, or ends within a sample. That includes one whose
    header was never finished.
  - it has two lots of samples, or any other bytes that are in no chunk. Those include the text past
    the 128th byte of an unofficial "TAG+" tag.
  - it ends within a tag that could hide sound. That's an ID3v2 tag whose header is whole and says
    that it's longer than the rest of the file, or an ID3v1 tag in which another WAV begins.
  - it has a float that's infinite or not a number.
- A sample is as loud as its distance from silence, on the channel where that's furthest. Sample N
  is at N divided by the rate. A word covers a sample at its start, but not one at its end.
- Loud samples that no word covers form one stretch if they're under 0.1 seconds apart, with no word
  between. Its times are those of its first and last samples, rounded down to the millisecond.
- A hush may begin or end the recording, but only the recording's own milliseconds count toward its
  300. The last one counts even if the recording ends within it.

### The player
- The player's time is rounded down to the second, and has hours once it reaches one, as in 1:00:07.
- A space bar that's held down plays or pauses only once. Keys pressed with Ctrl, Alt or Command are
  left to the browser.
- Moving to the very end stops the film, as playing to there does. But a drag that touches the end
  and comes back goes on playing.
