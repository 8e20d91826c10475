Signing mandate
Yasawa Fishers
To
Account
How to check a payment
Find the band for its amount, after rounding up to a whole amount. Every whole amount is in exactly one band, and each band includes both its limits.
Pay it only if everyone in one of that band's groups has signed. Extra signatures do no harm.
Count each person once, however many offices they hold.
The officers
Name Offices Island Signs in bands Specimen signature
Ana Chair Naviti None
Bo Treasurer Naviti A
Cal Secretary Naviti None
Dee Committee member Naviti A
Eli Committee member Naviti A
Fay Committee member Naviti A
Gus Committee member Naviti A
Band A Any amount
Signed by any two Committee members plus the Treasurer.
Any one of these 6 groups can sign
Dee + Eli + Bo
Dee + Fay + Bo
Dee + Gus + Bo
Eli + Fay + Bo
Eli + Gus + Bo
Fay + Gus + Bo
Worked examples for band A
Amount Signatures Answer Why
$1 Dee + Eli + Bo Pay Signed by Dee as Committee member, Eli as Committee member and Bo as Treasurer.
$1,000 Fay + Gus + Bo Pay Signed by Fay as Committee member, Gus as Committee member and Bo as Treasurer.
$1,000 Eli + Bo + Ana Refuse It also needs Dee, Fay or Gus.
Adoption
The committee has resolved that the bank should act on this mandate, in place of any earlier one.
Date of the meeting
Chair of the meeting
Secretary
