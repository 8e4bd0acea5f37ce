# Notes

## Open questions
- **Should the lips close for an M, B or P whose word is shorter than a frame?** SPEC.md says
  "always", so they do, on the frame in which the word starts, even if that takes the frame from the
  word beside it. When a word has more of these sounds than frames, its lips stay closed throughout.
- **How long is a long silence?** Taken as 0.3 seconds or more between one face's words.
- **How brief is a flicker?** Taken as less than a twelfth of a second, to the nearest frame.

## Rules that must always hold
1. The lips close for every M, B and P, during the word that has it.
2. When time is short, other shapes give way first, and the least noticeable go before the rest.
3. A mouth rests during a long silence.
4. Every frame has exactly one mouth shape for each face, and the picture shows what the sheet says.
5. No open mouth flickers past too briefly to be seen.
6. My correction always beats the guess.
7. A face that's listening looks toward the one that's speaking.
