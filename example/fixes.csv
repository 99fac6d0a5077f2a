group,release
a2e06c2857c1c352,4.9
7809835343e8e1c7,4.9
