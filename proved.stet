// The laws of `evaluate`, as a caller sees them, with a file for each subject. A law is a
// `pub proof fn`, and the private ones after it are the steps of its proof.
//
// Only the steps use src/meaning.stet and src/span_rules.stet, which define what a tree stands for.
// So the laws would catch a mistake that was made both there and in the code. They wouldn't catch
// one in the terms that they're stated in. Those come from src/shapes.stet, such as `is_left_open`
// and `may_follow`, and from src/counting.stet, along with a few functions that have claims of
// their own, such as `Selection.pick`.

import ./proved/business_days
import ./proved/missing_days
import ./proved/runs
import ./proved/selections
import ./proved/spans
import ./proved/under_way
