# Notes

## Open questions
- Should a very long word or name be broken over several lines? For now it shrinks to fit on one.
  It's whole, but past about 45 letters, or 30 W's, I'd have to zoom in to read it.

## Rules that must always hold
1. The lips close for every M, B and P, during the word that has it.
2. When time is short, other shapes give way first, and the least noticeable go before the rest,
   except that the most noticeable shape between each two closures outlasts the word's other shapes.
3. A mouth rests during a long silence.
4. Every frame has exactly one mouth shape for each face, and the picture shows what the sheet says.
5. No open mouth flickers past too briefly to be seen.
6. My correction always beats the guess, also in a part of a joined word.
7. A face that's listening looks toward the one that's speaking.
8. If a word has half a hold, rounded up, for each closure, and a hold between each two, I see each
   closure by itself, for at least that half hold.
9. What `sounds` prints reads back, remarks and all, with the same speakers, times, words and
   sounds.
10. Playing, paused or just moved, the picture shows the sheet's poses for the moment that the sound
    has reached, however long the film.
11. None of my recording is cut off or overwritten, and none of my words or sound is lost without a
    refusal.
12. With `--follow-voice`, a mouth talks in a hush only between two pieces of its word that each
    last 200 ms or more. In any other hush it only rests, or closes as rule 1 asks.
13. `--follow-voice` changes only the mouths and the dropped sounds. Without it, nothing changes.
14. Every balloon and name can be read whole. The words are inside their balloon, and each name is
    within its own face's width.

## Other rules that a user would notice
- A frame belongs to the word that's being said at its middle.
- The lips close even for an M, B or P whose word is shorter than a frame. They do so on the frame
  in which the word starts, even if that takes the frame from the word beside it, which then has
  only the frames that are left. A word with more closures than frames stays closed throughout.
- A long silence is 0.3 seconds or more between one face's words.
- Times are read to the millisecond, and have to be within 24 hours. The frame rate is a whole
  number from 1 to 120.
- After M, B and P, sounds are kept in this order: strong vowels; F, V and W; weak vowels; L, TH and
  hissing sounds; T, D, N, R and Y; and last K, G, NG, HH and the ends of sliding vowels. In a tie,
  the earlier sound stays. The weak vowels are AH, ER and IH, TH includes DH, and the hissing sounds
  are S, Z, SH, ZH, CH and JH. The vowels that slide are AW, AY, EY, OW and OY.
- That order picks one shape between each two closures of a word, and those are kept ahead of all
  its other open shapes. The same order decides among them, and among the rest.
- A flicker is anything briefer than a hold: a twelfth of a second to the nearest frame, with an
  exact half rounded down, and at least one frame. That's 2 frames at 30 a second, and 1 at 18.
- A word borrows no frames to open the mouth. One that's briefer than a hold may be said with the
  shape that came before, even closed or resting lips.
- Each closure lasts at least half a hold, rounded up, whenever its word has that many frames for
  each. A shape that would flicker is replaced by the one before it, and a mouth keeps its shape
  through a pause of under 0.3 seconds, unless that's beside a word that lies wholly in a hush.
- A word with digits, signs or letters outside the English alphabet is refused until it has a
  correction, since a wrong guess could miss an M, B or P. Accents are fine.
- Punctuation beside letters is silent, even in algebra. A guess doesn't lean toward closing the
  lips.
- A word with no vowels, such as BBC, is spelled out, unless it's a noise. The noises are hm,
  hmm, mm, sh, shh, psst and any such word with a letter three times running, as in "brrr". So "brr"
  and "pfft" are spelled out.
- A `say` correction ignores case, and punctuation around a word or before its ending, as in
  "Jr.'s". It carries over to endings such as 's. A word's own correction beats it. Two that
  disagree are a mistake.
- If no correction reaches a whole word, each of its parts takes its own `say` line, with the same
  endings, and the other parts are guessed. Parts are joined by any silent punctuation but an
  apostrophe. Each is looked up alone, so `say Zoe-Ann` doesn't reach "Zoe-Ann—wait". A word that
  can't be guessed, such as "3.5", needs a correction for the whole of it.
- The endings are 's, 'm, 'd, 'll, 're, 've and n't, one at a time. "Zoes" and "Zoe'd've" are other
  words than "Zoe".
- A dash or a dot before a number is part of it, so 5, -5 and .5 each need their own correction. So
  does each word that's only punctuation, such as / or -.
- Names ignore case and the kind or number of spaces within them. With no `cast` line, faces stand
  in the order in which the script names them. With one, any other name is a mistake.
- A word that looks like a mistyped speaker is refused, as "Ben:hello" is, or "Ben:" once there's a
  face called Ben. To have it said, put its speaker before it. Any other word that ends in a colon,
  such as "these:", needs no speaker.
- A comment is a line that starts with #, or follows a # that has a space on each side. So `sounds`
  lists the word "#" as `#= HH AE SH`, and puts a no-break space after a lone # within a name.
- A control character in a script, other than a tab or another kind of space, is read as U+FFFD.
  `sounds` lists a tab within a name as a space, and keeps marks that set the direction of text.
- A face blinks every two to five seconds, and raises its brows as it starts to speak after 1.5
  seconds of silence. The same script always gives the same film.
- A blink shuts the eyes for a twelfth of a second, with an exact half frame rounded up.
- A speaker looks at whichever of the earlier speakers finishes last, and at the audience in the
  middle of a long phrase.
- When two speak at once, the others look at the one who cut in, or at the one on the right if both
  began together. A speaker keeps their attention through a pause of under 0.3 seconds, unless
  another face starts a word in it, and then going on counts as cutting in.
- In a silence, the others look at the face that finished last. After half a second, all look ahead.
- A speech balloon has the face's latest word, and goes half a second after that word ends. It
  leaves out the stars that mark stress. A star that's alone or within a word, as in 2*3, isn't one.
- A balloon or a name is always one line. If it's too wide, its letters are made smaller. In a font
  other than Arial, or in another alphabet, it may also be squeezed or stretched a little.
- In the sheet, a cell that a spreadsheet would run as a formula gets a ' before it, as "=" does.
- The film ends on the first whole second that's at least half a second after the last word, and
  not before the recording ends. Without `--follow-voice`, a recording changes no pose. In the
  frames that it adds, the faces rest, look ahead and go on blinking.
- An output of `animate` that would overwrite the script, the recording or the other output is
  refused, even if it's the same file by way of `-` and the shell's `<` or `>`. `sounds` won't print
  into the recording either.
- A recording's length is rounded up to the millisecond. Of the words that end later, the one that's
  highest in the script is named. A fault in the recording is reported before any in the script, and
  a late word after the script's other mistakes. None of these runs writes anything.
- A WAV is cut short if it's smaller than its header or any chunk says, or ends within a sample.
  That includes one whose header was never finished. Its chunks may come in any order, and the last
  may lack its padding byte.
- So that no sound is left out unnoticed, a WAV is refused if it has two lots of samples, or bytes
  that are in no chunk, other than zeros or ID3 tags at its end. So is one with a float that's
  infinite or not a number. One with no samples has a length of 0.
- Only zeros and other tags may follow a tag. An ID3v2 tag that says it's longer than the rest of
  the file is refused as cut short, since it could hide sound. A file may end within that tag's
  header, or within an ID3v1 tag in which no other WAV begins.
- A sample is loud if, on either channel, it's further from silence than a thirtieth of the
  recording's loudest. Sample N is at N divided by the rate. A word covers its start, but not its
  end.
- Loud samples that no word covers form one stretch if they're under 0.1 seconds apart, with no word
  between. It's listed if its first and last are at least 0.3 seconds apart, with both times rounded
  down to the millisecond.
- A hush may begin or end the recording, but only the recording's own milliseconds count toward its
  300. The last one counts even if the recording ends within it.
- With `--follow-voice`, the rules about a mouth go by the times in which its word is mouthed. A
  word that lies wholly in a hush is fitted to my own times, and rests in place of each open shape.
- The player's time is rounded down to the second, and has hours once it reaches one, as in 1:00:07.
- A space bar that's held down plays or pauses only once.
- Moving to the very end stops the film, as playing to there does. But a drag that touches the end
  and comes back goes on playing. Keys pressed with Ctrl, Alt or Command are left to the browser.
