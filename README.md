# bezier
Splits, bounds, measures, dashes and flattens Bézier paths over your own point type.
