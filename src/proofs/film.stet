// Says why a mouth that's in sync with what the hushes leave also suits the script's own times.
part of film

proof fn mouth_stops(
  track: [Shape],
  mouthed: Face,
  face: Face,
  hushes: Hushes,
  hush: Hush,
  fps: Fps,
) {
  require follows(mouthed, face, hushes), hushes.has(hush)
  require rests_unless_called_for(track, mouthed.words, fps)
  claim stops_for(track, face.words, hush, hushes, fps)

  // A word that doesn't go on through the hush is hushed within it, or else is kept clear of it.
  prove every at, word in face.words {
    kept = mouthed.words[at]
    word.start <= kept.start
      and kept.end <= word.end
      and (word.start < hush.start and hush.end < word.end
        or kept.is_hushed and lies_in(word, hush)
        or kept.end <= hush.start
        or hush.end <= kept.start)
  }
}

proof fn lips_still_close(track: [Shape], mouthed: Face, face: Face, hushes: Hushes, fps: Fps) {
  require follows(mouthed, face, hushes)
  require every word in mouthed.words { closes_during(track, word, fps) }
  claim every word in face.words { closes_during(track, word, fps) }
}
