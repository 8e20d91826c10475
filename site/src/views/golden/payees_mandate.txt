Signing mandate
Yasawa Fishers
To
Account
How to check a payment
Find the band for its amount, after rounding up to a whole amount. Every whole amount is in exactly one band, and each band includes both its limits.
Check the payee. If the band names them among its payees, leave out the signatures that don't count. If the stand-in applies to them, use the groups that are listed under their name in place of the band's. Anyone else is paid on the band's groups as they stand.
Pay it only if everyone in one of the groups that apply has signed, and all their signatures count. Extra signatures do no harm, even those that don't count.
Count each person once, however many offices they hold.
The officers
Name Offices Island Signs in bands Specimen signature
Ana Chair Naviti A
Bo Treasurer Waya A
Cal Secretary Naviti A
Dee Committee member Naviti A
Band A Any amount
Signed by the Chair plus the Treasurer. For the payees named below, the connected officers and their families stand aside. Where that leaves no group, the stand-in is any two officers.
The only group that can sign, except as set out for the payees below
Ana + Bo
Payees in band A
On a payment to Ana, Ana's signature doesn't count. The stand-in applies, and any one of these 3 groups can sign instead:
Bo + Cal
Bo + Dee
Cal + Dee
On a payment to Bo or Cal, the signatures of Bo and Cal don't count. The stand-in applies, and this group can sign instead:
Ana + Dee
On a payment to Dee or Reef Store, Dee's signature doesn't count.
Worked examples for band A
Amount Pay to Signatures Answer Why
$1 Anyone else Ana + Bo Pay Signed by Ana as Chair and Bo as Treasurer.
$1,000 Anyone else Ana + Bo Pay Signed by Ana as Chair and Bo as Treasurer.
$1,000 Anyone else Bo + Cal Refuse It also needs Ana.
$1,000 Ana Ana + Bo Refuse Ana stands aside, so that signature doesn't count. The stand-in applies. It also needs Cal or Dee.
$1,000 Ana Bo + Cal Pay The stand-in applies. Signed by Bo as an officer and Cal as an officer.
For the committee to note before signing
Paying any amount depends on a boat. The officers on Naviti can't sign by themselves. Every group needs Bo from Waya.
One family can pay any amount to Ana. Bo + Cal can sign with nobody from outside their family.
Adoption
The committee has resolved that the bank should act on this mandate, in place of any earlier one.
Date of the meeting
Chair of the meeting
Secretary
