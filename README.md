# The Right Product Manual

An HTTP library of product manuals, written in Stet. SPEC.md says what it's for.
