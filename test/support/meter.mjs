// Runs on the audio thread, and sees every sample of both ears. Its first input is the rig's own
// output, and its second is what reaches the loudspeakers.
registerProcessor(
  "meter",
  class extends AudioWorkletProcessor {
    // `latestPeak` and `edge`, which is the largest second difference, are since the meter was last read.
    totals = { peak: 0, mostRaised: 0, latestPeak: 0, edge: 0 };
    lastTwo = [[0, 0], [0, 0]];

    constructor() {
      super();
      this.port.onmessage = () => {
        this.port.postMessage(this.totals);
        this.totals.latestPeak = 0;
        this.totals.edge = 0;
      };
    }

    process([rig, heard]) {
      heard.forEach((samples, ear) =>
        samples.forEach((sample, i) => {
          const raised = Math.abs(sample) - Math.abs(rig[ear]?.[i] ?? 0);
          this.totals.peak = Math.max(this.totals.peak, Math.abs(sample));
          this.totals.latestPeak = Math.max(this.totals.latestPeak, Math.abs(sample));
          this.totals.mostRaised = Math.max(this.totals.mostRaised, raised);
          const last = this.lastTwo[ear];
          this.totals.edge = Math.max(this.totals.edge, Math.abs(sample - 2 * last[1] + last[0]));
          last[0] = last[1];
          last[1] = sample;
        }),
      );
      return true;
    }
  },
);
