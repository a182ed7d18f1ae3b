import ./proofreading { proofread }

test "the kitchen scene can be staged" { proofread(cues) }
