// Records what the page's sound really plays, sample by sample, in place of its speaker.
{
  // The recorder hears everything this many seconds late, which gives it time to load.
  const lag = 1

  const recorder = `registerProcessor("recorder", class extends AudioWorkletProcessor {
    process([[samples = new Float32Array(128)]]) {
      samples.forEach((sample, i) => {
        const now = currentTime + i / sampleRate - ${lag}
        if (Math.abs(sample) > 0.002) {
          const note = (this.note ??= { start: now, peak: 0, waves: 0 })
          if (sample > 0 && !note.isHigh) note.waves += 1
          Object.assign(note, { end: now, isHigh: sample > 0, peak: Math.max(note.peak, sample) })
        } else if (this.note && now - this.note.end > 0.02) {
          this.port.postMessage(this.note)
          this.note = null
        }
      })
      return true
    }
  })`

  const notes = []
  let context, since = 0

  window.AudioContext = class extends AudioContext {
    constructor() {
      super()
      context = this
      const [speaker, line] = [this.destination, new DelayNode(this, { delayTime: lag, maxDelayTime: lag })]
      Object.defineProperty(this, "destination", { value: line })

      // The line only takes in sound while it leads to the speaker.
      line.connect(new GainNode(this, { gain: 0 })).connect(speaker)
      this.audioWorklet.addModule(`data:text/javascript,${encodeURIComponent(recorder)}`).then(() => {
        const node = new AudioWorkletNode(this, "recorder")
        node.port.onmessage = ({ data }) => notes.push(data)
        line.connect(node).connect(speaker)
      })
    }
  }

  let drawn
  new MutationObserver(() => {
    const turn = document.querySelector(".arriving") && document.querySelectorAll(".history li").length
    if (turn !== null && turn !== drawn) [drawn, since] = [turn, context?.currentTime ?? 0]
  }).observe(document, { subtree: true, childList: true })

  const named = ({ start, end, peak, waves }) => {
    const lasts = seconds => Math.abs(end - start - seconds) < 0.03
    if (peak > 0.26) return "two-at-once"
    if (waves / (end - start) < 150) return "thud"
    return lasts(0.09) ? "short" : lasts(0.32) ? "long" : "fragment"
  }

  // From now on, the page is held up for this long just before it starts any sound.
  const stall = milliseconds => {
    for (const { prototype } of [AudioScheduledSourceNode, AudioBufferSourceNode]) {
      const { start } = prototype
      prototype.start = function (...times) {
        for (const end = performance.now() + milliseconds; performance.now() < end; );
        start.apply(this, times)
      }
    }
  }

  window.ears = {
    stall,
    isBlocked: () => context?.state === "suspended" && context.currentTime === 0,
    time: () => (context?.currentTime ?? 0) - lag,
    heard: () => notes.filter(note => note.end > since + 0.05).map(named).join(" "),
  }
}
