# Lane timing server

A UDP server that settles each lane's time and place at a swim meet. SPEC.md has the protocol.
