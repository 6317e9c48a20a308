// Proves that a pool's stretches stay within the time that it's judged on. The program doesn't run
// this.
part of spans

// Says that the pool has been seen, and that its span is a sound one after these samples.
spec fn is_sound(span: Span, history: [Pools], pool: Str) -> Bool {
  (any at in 0..history.size { history[at].has(pool) })
    and (every stretch in span.earlier { is_within_judged(stretch, history, pool) })
    and if span.current is some(stretch) {
      is_within_judged(stretch, history, pool)
        and every at in stretch.first.progress.samples - 1..history.size {
          not is_stopped_in(history[at], pool)
        }
    }
}

proof fn absence_changes_nothing(span: Span, history: [Pools], found: Pools, pool: Str) {
  require is_sound(span, history, pool)
  claim found.has(pool) or is_sound(span, history + [found], pool)
}
