// What each sound has to look like, and when it may be dropped. This is written from the chart and
// NOTES.md, apart from the table in sounds.stet, so that a slip in either one stops the proof.
part of sounds

spec fn shape_for(sound: Sound) -> Shape {
  match sound {
    :m | :b | :p => :closed
    :f | :v => :bite
    :l | :th | :dh => :tongue
    :t | :d | :n | :s | :z | :sh | :zh | :ch | :jh => :teeth
    :uw | :uh | :w | :r => :pucker
    :ao | :ow | :oy | :er => :round
    :iy | :ih | :y => :wide
    :aa | :ae | :aw | :ay => :open
    :ah | :eh | :ey | :hh | :k | :g | :ng => :ajar
  }
}

spec fn glide_for(sound: Sound) -> Shape? {
  match sound {
    :aw | :ow => :pucker
    :ay | :ey | :oy => :wide
    else => none
  }
}

// A sound with a lower number is kept in preference to one with a higher number.
spec fn keeping_order(sound: Sound) -> Int {
  match sound {
    :m | :b | :p => 1
    :aa | :ae | :ao | :aw | :ay | :eh | :ey | :iy | :ow | :oy | :uh | :uw => 2
    :f | :v | :w => 3
    :ah | :er | :ih => 4
    :l | :th | :dh | :s | :z | :sh | :zh | :ch | :jh => 5
    :t | :d | :n | :r | :y => 6
    :k | :g | :ng | :hh => 7
  }
}

pub proof fn has_its_shape(sound: Sound) {
  claim sound.shape == shape_for(sound) and sound.glide == glide_for(sound)
}

pub proof fn ranks_follow_the_order(first: Sound, second: Sound) {
  claim (first.prominence.rank > second.prominence.rank)
    == (keeping_order(first) < keeping_order(second))
}

// The end of a glide is faint, so this puts it in the last group.
pub proof fn faint_sounds_are_last(sound: Sound) {
  claim (sound.prominence == :faint) == (keeping_order(sound) == 7)
}
