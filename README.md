# datephrase

Reads English phrases such as "the second Friday of next month" into an expression, and evaluates
it against a date that the caller supplies.
