// Plays the film in a browser. The sound is the only clock: the picture is always worked out from
// the time that the sound has reached, so the two can't drift apart.
"use strict"

const HEADER_BYTES = 44
const STEP_SECONDS = 2

function decode(base64) {
  const text = atob(base64)
  const bytes = new Uint8Array(text.length)
  for (let at = 0; at < text.length; at++) bytes[at] = text.charCodeAt(at)
  return bytes
}

// Returns the recording as a WAV, with silence added so that it lasts as long as the film.
function soundtrack(svg, seconds) {
  const pieces = Array.from(svg.querySelectorAll(".sound"), piece => decode(piece.textContent))
  const header = new DataView(pieces[0].buffer)
  const bytesPerSecond = header.getUint32(28, true)
  const bits = header.getUint16(34, true)
  const recorded = header.getUint32(40, true)

  const size = seconds * bytesPerSecond
  header.setUint32(4, HEADER_BYTES - 8 + size, true)
  header.setUint32(40, size, true)
  const silence = new Uint8Array(size - recorded).fill(bits === 8 ? 128 : 0)
  return new Blob([...pieces, silence], { type: "audio/wav" })
}

// Returns a function that shows a frame. It moves each part itself, since SVG's own clock is set by
// a 32-bit float, which can't pick out one frame of a long film.
function projector(svg) {
  const parts = Array.from(svg.querySelectorAll("animateTransform"), motion => ({
    group: motion.parentNode,
    places: motion.getAttribute("values").split(";"),
  }))

  let showing = 0
  return frame => {
    if (frame === showing) return
    showing = frame
    for (const { group, places } of parts) {
      group.setAttribute("transform", `translate(${places[frame]})`)
    }
  }
}

function clock(seconds) {
  const twoDigits = number => String(number % 60).padStart(2, "0")
  const minutes = Math.floor(seconds / 60)
  const start = minutes < 60 ? minutes : `${Math.floor(minutes / 60)}:${twoDigits(minutes)}`
  return `${start}:${twoDigits(seconds)}`
}

function startPlayer(fps, seconds) {
  const svg = document.currentScript.ownerSVGElement
  const control = name => svg.querySelector(`.controls .${name}`)
  const showFrame = projector(svg)
  const audio = svg.appendChild(new Audio(URL.createObjectURL(soundtrack(svg, seconds))))
  const barLength = control("track").width.baseVal.value

  // While the bar is held, this says whether the film should be playing.
  let drag = null

  function draw() {
    // A browser may round the time down by a few microseconds, and so into the frame before.
    const time = audio.currentTime + 5e-6
    showFrame(Math.min(Math.floor(time * fps), seconds * fps - 1))
    control("play").setAttribute("display", audio.paused ? "inline" : "none")
    control("pause").setAttribute("display", audio.paused ? "none" : "inline")
    if (audio.error) {
      control("clock").textContent = "Can't play"
      return
    }

    control("time").textContent = clock(Math.floor(time))
    control("played").setAttribute("width", barLength * time / seconds)
    control("knob").setAttribute("cx", barLength * time / seconds)
  }

  function keepDrawing() {
    draw()
    requestAnimationFrame(keepDrawing)
  }

  function play() {
    // A pause that comes before the sound has started is no fault, and `draw` reports a bad sound.
    audio.play().catch(error => { if (error.name !== "AbortError" && !audio.error) throw error })
  }

  function playOrPause() {
    if (audio.paused) {
      if (audio.currentTime >= seconds) audio.currentTime = 0
      play()
    } else {
      audio.pause()
    }
    if (drag) drag.isPlaying = !audio.paused
    draw()
  }

  function moveTo(time) {
    audio.currentTime = Math.max(0, Math.min(time, seconds))
    if (time >= seconds) audio.pause()
    else if (drag?.isPlaying) play()
    draw()
  }

  function followPointer(event) {
    const { left, width } = control("track").getBoundingClientRect()
    moveTo(seconds * (event.clientX - left) / width)
  }

  // Otherwise a drag would select text, or scroll a touch screen.
  svg.style.cssText = "-webkit-user-select: none; user-select: none; touch-action: pinch-zoom"
  const bar = control("bar")
  bar.addEventListener("pointerdown", event => {
    if (event.button !== 0) return
    bar.setPointerCapture(event.pointerId)
    drag = { isPlaying: !audio.paused }
    followPointer(event)
  })
  bar.addEventListener("pointermove", event => { if (drag) followPointer(event) })
  for (const type of ["pointerup", "pointercancel"]) addEventListener(type, () => { drag = null })

  control("button").addEventListener("click", playOrPause)
  addEventListener("keydown", event => {
    if (event.ctrlKey || event.altKey || event.metaKey) return
    if (event.key === " ") {
      if (!event.repeat) playOrPause()
    } else if (event.key === "ArrowLeft") {
      moveTo(audio.currentTime - STEP_SECONDS)
    } else if (event.key === "ArrowRight") {
      moveTo(audio.currentTime + STEP_SECONDS)
    } else {
      return
    }
    event.preventDefault()
  })

  keepDrawing()
}
