expect step_at(0) == (:clay, 0.0)
expect step_at(4) == (:fire, 0.0)
expect step_at(14.5) == (:pour, 0.5)
expect step_at(21.5) == (:shatter, 0.5)
expect step_at(total_seconds) == (:clip, 0.0)
expect [0.0, 0.5, 1.0].map(progress => ease(progress, 0.25, 0.75)) == [0.0, 0.5, 1.0]
