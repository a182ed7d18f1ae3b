import ./proofreading { proofread }

test "the garden scene can be staged" { proofread(cues) }
