// This runs in the tab after person.js, and before the page. `studio` stands in for time and for the
// sound device. It hands the page an OfflineAudioContext, so that the browser's real Web Audio plays
// onto a tape, and it moves that tape and the page's frames on together. Nothing follows the wall
// clock, so a slow machine records the same sound.
function openStudio({ rate, seconds: tapeSeconds }) {
  const tape = new OfflineAudioContext(2, rate * tapeSeconds, rate)
  const rollTape = tape.resume.bind(tape)
  let rendering

  // As in a browser, the audio's clock stands still until the page resumes it, and a request
  // to resume that can't be granted yet is left waiting.
  let state = "suspended", phoneCall
  Object.defineProperty(tape, "state", { get: () => state })
  function setState(next) {
    state = next
    tape.dispatchEvent(new Event("statechange"))
  }

  tape.resume = async () => {
    if (phoneCall) await phoneCall.promise
    await nextTask()
    setState("running")
  }
  window.AudioContext = function () { return tape }

  // These are uneven, so that a note which starts when its frame comes is out of time.
  let frameGaps = [0.011, 0.034, 0.017, 0.029, 0.008, 0.037, 0.023]
  const wantingFrames = new Map()
  let requests = 0, frames = 0, pageTime = 0, playedTime = 0, tapeTime = 0
  window.requestAnimationFrame = callback => (wantingFrames.set(++requests, callback), requests)
  window.cancelAnimationFrame = request => wantingFrames.delete(request)

  const startTimes = [], start = AudioBufferSourceNode.prototype.start
  AudioBufferSourceNode.prototype.start = function (time) {
    if (this.context === tape) startTimes.push(time)
    start.call(this, time)
  }

  // The browser works on every node that leads to the speaker, whether or not it can be heard.
  const wires = new Map(), { connect, disconnect } = AudioNode.prototype
  AudioNode.prototype.connect = function (to) {
    wires.set(this, [...wires.get(this) ?? [], to])
    return connect.call(this, to)
  }
  AudioNode.prototype.disconnect = function (...only) {
    wires.set(this, (wires.get(this) ?? []).filter(to => only.length > 0 && to !== only[0]))
    disconnect.apply(this, only)
  }
  const isWired = node => node === tape.destination || (wires.get(node) ?? []).some(isWired)

  async function drawFrame() {
    const callbacks = [...wantingFrames.values()]
    wantingFrames.clear()
    for (const callback of callbacks) callback(1000 * pageTime)
    await nextTask()
  }

  async function recordFor(seconds) {
    playedTime += seconds
    if (playedTime <= tapeTime) return
    tapeTime = tape.baseLatency ? Math.ceil(playedTime / tape.baseLatency) * tape.baseLatency : playedTime
    const reached = tape.suspend(tapeTime)
    if (rendering) rollTape()
    else rendering = tape.startRendering()
    await reached
  }

  window.studio = {
    async warmUp() {
      await wallClock.waitUntil(() => wantingFrames.size > 0)

      // Printing the halftone would take most of the time.
      document.body.style.display = "none"
      await studio.wait(0.1)
    },

    async wait(seconds) {
      for (const end = pageTime + seconds; pageTime < end; ) {
        const gap = frameGaps[frames++ % frameGaps.length]
        pageTime += gap
        if (state === "running") await recordFor(gap)
        await drawFrame()
      }
    },

    async waitUntil(isDone) {
      while (!isDone()) await studio.wait(0.001)
    },

    setFrameGaps(gaps) { frameGaps = gaps },

    // A device takes its sound a buffer at a time, so the audio's clock moves in steps of that size.
    setBuffer(seconds) { tape.baseLatency = seconds },

    takePhoneCall() {
      phoneCall = Promise.withResolvers()
      setState("suspended")
    },

    hangUp() { phoneCall.resolve() },

    // Some browsers give the sound back without being asked.
    getSoundBack: () => tape.resume(),

    // A hidden tab gets no frames.
    async lookAway(seconds) {
      pageTime += seconds
      if (state === "running") await recordFor(seconds)
      await nextTask()
    },

    readStartTimes: () => startTimes,
    countWired: kind => [...wires.keys()].filter(node => node instanceof kind && isWired(node)).length,
    readTape: () => tape.currentTime,

    // Ends the recording, and gives the left and right channels.
    async finishTape() {
      if (!rendering) throw new Error("The page never started its audio.")
      rollTape()
      const sound = await rendering

      // Whatever was only scheduled, and hadn't yet been played, is left off.
      return [0, 1].map(channel => sound.getChannelData(channel).subarray(0, rate * tapeTime).join())
    },
  }
}
