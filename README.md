# Course Caption Corrections

An HTTP service that aligns a teacher's corrected scripts with rough timed transcripts, and rebuilds
a whole course's captions without breaking code names.
