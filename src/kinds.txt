# The kinds of document that every desk knows. A desk's own file has the same form.
inv, invc, ci, commercial invoice, comm inv = invoice
pi, proforma, proforma inv = proforma invoice
pl, pkl, plist, pack list, pck list, pkg list, packing, packing slip = packing list
packing declaration = packing declaration
pick list, picking slip = picking list
bl, bol, lading = bill of lading
hbl, house bl, house bill = house bill of lading
mbl, master bl, master bill = master bill of lading
awb, airway bill = air waybill
hawb, house awb = house air waybill
mawb, master awb = master air waybill
swb, seaway bill = sea waybill
cmr, cmr note = consignment note
coo, cert of origin, origin certificate, origin cert = certificate of origin
coa, cert of analysis = certificate of analysis
eur1, eur1 certificate = movement certificate
insurance, insurance cert, ins cert, insurance policy, certificate of insurance = insurance certificate
phyto, phyto cert, phyto certificate, phytosanitary = phytosanitary certificate
health cert = health certificate
fumigation, fumigation cert, fumi cert = fumigation certificate
inspection cert, certificate of inspection = inspection certificate
vgm, weight cert, weight list, weight note = weight certificate
dgd, dg declaration = dangerous goods declaration
sds, msds, material safety data sheet = safety data sheet
ead, export dec = export declaration
customs dec = customs declaration
export license = export licence
import license = import licence
sli, shippers letter of instruction = letter of instruction
lc = letter of credit
po = purchase order
dn = delivery note
credit memo = credit note
