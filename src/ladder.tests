import ./clocks { narrow_trace, patterned }
import ./units { Phase }

fn cost_at(stride: Size, gain: Int) -> Int {
  trace = narrow_trace(patterned(20_000, 100, noise: 20))
  fold = Fold(trace, Pattern { stride, gains: [gain << 16] })
  measure_from(fold, 0, count_in(fold))[1..].sum(rungs => rungs.cost_ns)
}

test "at a pattern's own stride and gain, most combs are never compared" {
  expect cost_at(100, 5_000) * 5 < min(cost_at(101, 5_050), cost_at(100, 5_100))
}

test "a held reading is measured only at the lags where its pairs are sharp" {
  samples = List<Phase>.filled_by(400, at => at / 10 * 3)
  measures = Measures(narrow_trace(samples), Pattern { stride: 20, gains: [2 << 16] })
  expect [0, 1, 11, 391].map(lag => Int(measures.at(lag))) == [0, 1, 2, 39]
}
