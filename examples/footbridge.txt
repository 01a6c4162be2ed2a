# A line that starts with # is a comment.
bridge Orchard Footbridge

span 1
  panel D1 on G1
  panel D2 on G1
  beam G1 on B1 and B2
  bearing B1 on West
  bearing B2 on Middle
  pier West on ground
  pier Middle on ground

span 2
  panel D3 on G2
  beam G2 on B3 B4 and East
  bearing B3 on Middle
  bearing B4 on Middle
  pier East on ground

finding B2: cracked
finding B3: cracked
