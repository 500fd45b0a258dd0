# The Drums Say Left

Paddle a canoe through river fog while drummers on the banks pass along news of where you were a
few moments ago. It's a web page, written in Stet, and SPEC.md has the brief.
