Signing mandate
Three Sounds Fishing Cooperative
To Northern Isles Bank
Account 4410 2287
How to check a payment
Find the band for its amount, after rounding up to a whole amount. Every whole amount is in exactly one band, and each band includes both its limits.
Pay it only if everyone in one of that band's groups has signed. Extra signatures do no harm.
Count each person once, however many offices they hold.
The officers
Name Offices Island Signs in bands Specimen signature
Morag Isbister Chair, Committee member Haldersay B, C, D
Erlend Tait Treasurer, Committee member Norra A, B, C, D
Inga Isbister Secretary Haldersay A, B, C
Magnus Tait Committee member Norra B, C
Priya Nair Committee member Haldersay B, C
Callum Reid Committee member Selkie Holm B, C
Band A £1 to £500
Signed by the Treasurer alone; or the Secretary alone.
Any one of these 2 groups can sign
Erlend Tait
Inga Isbister
Worked examples for band A
Amount Signatures Answer Why
£1 Erlend Tait Pay Signed by Erlend Tait as Treasurer.
£500 Inga Isbister Pay Signed by Inga Isbister as Secretary.
£250 Morag Isbister Refuse It also needs Erlend Tait or Inga Isbister.
Band B £501 to £5,000
Signed by the Treasurer plus any Committee member; or the Chair plus the Secretary.
Any one of these 5 groups can sign
Erlend Tait + Morag Isbister
Erlend Tait + Magnus Tait
Erlend Tait + Priya Nair
Erlend Tait + Callum Reid
Morag Isbister + Inga Isbister
Worked examples for band B
Amount Signatures Answer Why
£501 Erlend Tait + Morag Isbister Pay Signed by Erlend Tait as Treasurer and Morag Isbister as Committee member.
£5,000 Morag Isbister + Inga Isbister Pay Signed by Morag Isbister as Chair and Inga Isbister as Secretary.
£501 Erlend Tait Refuse Erlend Tait is Treasurer and Committee member, but counts once. It also needs Morag Isbister, Magnus Tait, Priya Nair or Callum Reid.
£2,700 Morag Isbister + Magnus Tait Refuse It also needs Erlend Tait or Inga Isbister.
Band C £5,001 to £20,000
Signed by the Treasurer plus any two Committee members; or the Chair plus the Secretary plus any Committee member.
Any one of these 10 groups can sign
Erlend Tait + Morag Isbister + Magnus Tait
Erlend Tait + Morag Isbister + Priya Nair
Erlend Tait + Morag Isbister + Callum Reid
Erlend Tait + Magnus Tait + Priya Nair
Erlend Tait + Magnus Tait + Callum Reid
Erlend Tait + Priya Nair + Callum Reid
Morag Isbister + Inga Isbister + Erlend Tait
Morag Isbister + Inga Isbister + Magnus Tait
Morag Isbister + Inga Isbister + Priya Nair
Morag Isbister + Inga Isbister + Callum Reid
Worked examples for band C
Amount Signatures Answer Why
£5,001 Erlend Tait + Morag Isbister + Magnus Tait Pay Signed by Erlend Tait as Treasurer, Morag Isbister as Committee member and Magnus Tait as Committee member.
£20,000 Morag Isbister + Inga Isbister + Callum Reid Pay Signed by Morag Isbister as Chair, Inga Isbister as Secretary and Callum Reid as Committee member.
£5,001 Erlend Tait + Morag Isbister Refuse Erlend Tait is Treasurer and Committee member, but counts once. It also needs Inga Isbister, Magnus Tait, Priya Nair or Callum Reid.
£12,000 Erlend Tait + Magnus Tait Refuse Erlend Tait is Treasurer and Committee member, but counts once. It also needs Morag Isbister, Priya Nair or Callum Reid.
£12,000 Morag Isbister + Magnus Tait + Priya Nair Refuse It also needs Erlend Tait or Inga Isbister.
Band D £20,001 or more
Signed by the Chair plus the Treasurer.
The only group that can sign
Morag Isbister + Erlend Tait
Worked examples for band D
Amount Signatures Answer Why
£20,001 Morag Isbister + Erlend Tait Pay Signed by Morag Isbister as Chair and Erlend Tait as Treasurer.
£50,000 Morag Isbister + Erlend Tait Pay Signed by Morag Isbister as Chair and Erlend Tait as Treasurer.
£20,001 Erlend Tait + Magnus Tait + Priya Nair Refuse It also needs Morag Isbister.
£50,000 Erlend Tait + Inga Isbister Refuse It also needs Morag Isbister.
For the committee to note before signing
One family can pay £501 to £5,000. Erlend Tait + Magnus Tait, or Morag Isbister + Inga Isbister, can sign with nobody from outside their family.
A larger payment needs fewer signatures. Paying £20,001 or more takes two signatures, but paying £5,001 to £20,000 takes three.
Paying £20,001 or more depends on a boat. The officers on Haldersay can't sign by themselves. Every group needs Erlend Tait from Norra.
Adoption
The committee has resolved that the bank should act on this mandate, in place of any earlier one.
Date of the meeting
Chair of the meeting
Secretary
