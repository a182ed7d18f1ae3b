import ./proofreading { proofread }

test "the parlour scene can be staged" { proofread(cues) }
