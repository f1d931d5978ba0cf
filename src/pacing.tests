expect Stride.timed(10_000).next(took: 700ms) == :timed(20_000)
expect Stride.timed(60_000).next(took: 2.8s) == :timed(30_000)
expect Stride.timed(10_000).next(took: 0s) == :timed(60_000)
expect Stride.timed(10_000).next(took: 1h) == :timed(1000)
expect Stride.fixed(7).next(took: 1h) == :fixed(7)
