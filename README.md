# A Map in One Packet

A UDP server that summarizes the property listings in a map view. SPEC.md describes it.
