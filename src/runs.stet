// Sack-days are counted in runs, so the work doesn't grow with the number of sacks or days.
import ./days { Span }
import ./lot { Sacks }

// Some sacks that are treated alike on each day of a span.
pub data Run<T> { span: Span, sacks: Sacks, detail: T }
