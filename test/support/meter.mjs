// Runs on the audio thread, and sees every sample of both ears. Its first input is the rig's own
// output, and its second is what reaches the loudspeakers.
registerProcessor(
  "meter",
  class extends AudioWorkletProcessor {
    totals = { peak: 0, mostRaised: 0 };

    constructor() {
      super();
      this.port.onmessage = () => this.port.postMessage(this.totals);
    }

    process([rig, heard]) {
      heard.forEach((samples, ear) =>
        samples.forEach((sample, i) => {
          const raised = Math.abs(sample) - Math.abs(rig[ear]?.[i] ?? 0);
          this.totals.peak = Math.max(this.totals.peak, Math.abs(sample));
          this.totals.mostRaised = Math.max(this.totals.mostRaised, raised);
        }),
      );
      return true;
    }
  },
);
