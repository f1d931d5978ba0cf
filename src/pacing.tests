expect next_size(10_000, took: 700ms) == 20_000
expect next_size(60_000, took: 2.8s) == 30_000
expect next_size(10_000, took: 0s) == 60_000
expect next_size(10_000, took: 1h) == 1000
