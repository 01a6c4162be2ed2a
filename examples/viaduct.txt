# Each pier is listed with the span that ends on it. W is a span's west end, and E its east.
# A simply supported beam needs both ends, so it has "and" between them.
bridge Mill Creek Viaduct

span 1
  panel D1a on G1a
  panel D1b on G1a G1b
  panel D1c on G1b
  beam G1a on W1a and E1a
  beam G1b on W1b and E1b
  bearing W1a on P0
  bearing W1b on P0
  bearing E1a on P1
  bearing E1b on P1
  pier P0 on ground
  pier P1 on ground

span 2
  panel D2a on G2a
  panel D2b on G2a G2b
  panel D2c on G2b
  beam G2a on W2a and E2a
  beam G2b on W2b and E2b
  bearing W2a on P1
  bearing W2b on P1
  bearing E2a on P2
  bearing E2b on P2
  pier P2 on ground

span 3
  panel D3a on G3a
  panel D3b on G3a G3b
  panel D3c on G3b
  beam G3a on W3a and E3a
  beam G3b on W3b and E3b
  bearing W3a on P2
  bearing W3b on P2
  bearing E3a on P3
  bearing E3b on P3
  pier P3 on ground

span 4
  panel D4a on G4a
  panel D4b on G4a G4b
  panel D4c on G4b
  beam G4a on W4a and E4a
  beam G4b on W4b and E4b
  bearing W4a on P3
  bearing W4b on P3
  bearing E4a on P4
  bearing E4b on P4
  pier P4 on ground

span 5
  panel D5a on G5a
  panel D5b on G5a G5b
  panel D5c on G5b
  beam G5a on W5a and E5a
  beam G5b on W5b and E5b
  bearing W5a on P4
  bearing W5b on P4
  bearing E5a on P5
  bearing E5b on P5
  pier P5 on ground

span 6
  panel D6a on G6a
  panel D6b on G6a G6b
  panel D6c on G6b
  beam G6a on W6a and E6a
  beam G6b on W6b and E6b
  bearing W6a on P5
  bearing W6b on P5
  bearing E6a on P6
  bearing E6b on P6
  pier P6 on ground

span 7
  panel D7a on G7a
  panel D7b on G7a G7b
  panel D7c on G7b
  beam G7a on W7a and E7a
  beam G7b on W7b and E7b
  bearing W7a on P6
  bearing W7b on P6
  bearing E7a on P7
  bearing E7b on P7
  pier P7 on ground

span 8
  panel D8a on G8a
  panel D8b on G8a G8b
  panel D8c on G8b
  beam G8a on W8a and E8a
  beam G8b on W8b and E8b
  bearing W8a on P7
  bearing W8b on P7
  bearing E8a on P8
  bearing E8b on P8
  pier P8 on ground

span 9
  panel D9a on G9a
  panel D9b on G9a G9b
  panel D9c on G9b
  beam G9a on W9a and E9a
  beam G9b on W9b and E9b
  bearing W9a on P8
  bearing W9b on P8
  bearing E9a on P9
  bearing E9b on P9
  pier P9 on ground

# The last span's beam G10a is a cantilever, and G10b is built into its pier.
span 10
  panel D10a on G10a
  panel D10b on G10a G10b
  panel D10c on G10b
  beam G10a on W10a
  beam G10b on W10b P10
  bearing W10a on P9
  bearing W10b on P9
  pier P10 on ground

finding W6a: cracked sole plate
finding W10a: cracked sole plate
