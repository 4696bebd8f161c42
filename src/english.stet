// The everyday words that a list or a file's name has around its documents.
import ./tokens { Token }

fn set_of(words: Str) -> Set<Text> { Set.of(words.words().map(word => Text(word))) }

// These say nothing about which document is meant.
pub const fillers = set_of("""
  a an the our your we i you is are have has be will may it this these here herewith hereby also
  each every all both please find see below enclosed enclose enclosing enclosures attached
  attachment attachments following follow follows as in original originals copy copies signed
  stamped final scan scans scanned img image dsc full set sets doc docs document documents file
  files x no nos nr n num number numbers ref reference between but v rev version pdf jpg jpeg png
  tif tiff
  """)

pub const joiners = set_of("and plus with incl including")

// What follows one of these is something else that the document is about.
pub const relations = set_of("for of re per against under covering to from on by dated dd date")

pub const date_words = set_of("dated dd date")

// But a copy of a document is that document.
pub const reproductions = set_of("copy copies original originals scan scans set sets")

pub const each_words = set_of("each every")

// "Per courier" says how a document comes, and not how many of it there are.
pub const ways_to_send = set_of("courier post mail email e fax")

pub const exceptions = set_of("except excluding excl without")

// These exceptions may instead say what a document lacks.
pub const lacks = set_of("excluding excl without")

// The full stop in "Acme Co. Ltd" ends no sentence.
pub const company_forms = set_of("ltd inc llc kg")

// The full stop after one of these ends no sentence.
pub const abbreviations = set_of("""
  no nos nr n num ref re dd dtd incl excl acc reg resp approx ca cf vs viz etc enc encl att attn ps
  nb doc pg v rev ver inv invs invc comm cert certs decl ltr orig dupl sgd corr prelim prov suppl
  addl cust exp imp intl dang cont ctr qty amt wt tel co corp inc ltd llc pte pvt pty bros mfg dept
  st mr mrs ms messrs dr w
  """)

pub const range_words = set_of("to through thru till until")

// Whether the words make a range of the numbers around them, as "up to and including" does.
pub fn is_range_link(words: [Token]) -> Bool {
  start = if words.first()?.text == "up" { 1 } else { 0 }
  rest = words[start..]
  end = rest.find_where(word => not range_words.has(word.text)) else rest.size
  after = rest[end..].map(word => word.text).join(" ")
  end > 0 and after is "" | "incl" | "including" | "and incl" | "and including"
}

// A line that starts with one of these, and names no kind, is part of the letter around the list.
pub const openings: List<Text> = [
  "dear ", "hi ", "hi,", "hello", "good morning", "good afternoon", "thank", "cover list",
  "subject:", "re:", "from:", "to:", "date:", "attn",
]

// A line of nothing but these is followed by a signature.
pub const sign_offs = set_of("best kind regards rgds yours sincerely many thanks thank you cheers")

// A file that's marked with one of these may not be the whole, valid document, or may only be
// paperwork about it.
pub const warnings: List<Text> = [
  "draft", "drafts", "void", "voided", "cancelled", "canceled", "superseded", "template", "page",
  "pages", "pg", "part", "instruction", "instructions", "application", "applications", "request",
  "requests",
]

// A number may be run together with one of these, which is no part of it.
pub const number_signs = set_of("no nos nr num ref")

// A short number after one of these counts scans or versions.
pub const counters =
  set_of("scan scanned img image dsc doc document file v rev version copy page pg part")

// A short number before one of these measures something.
pub const units = set_of("""
  pages pgs pp copies originals sets kg kgs lbs tons cbm pcs cartons ctns pallets containers
  """)

// These only count as units after a longer number, since "invoice 12 bags" may be invoice 12.
pub const packages = set_of("boxes bags bales cases crates drums packages pieces pkgs rolls")

// These units count copies of one document.
pub const copies = set_of("copies originals sets")

// A number of any length before one of these measures something.
pub const weights = set_of("kg kgs lbs tons cbm")

pub const cargo = set_of("container containers pallet pallets carton cartons ctns pcs")

// Several numbers after one of these say what a single document covers.
pub const parts = set_of("carton cartons ctn ctns pallet pallets box boxes item items page pages")

pub const currencies = set_of("usd eur gbp chf cny rmb jpy")

pub const months = set_of("""
  jan january feb february mar march apr april may jun june jul july aug august sep sept september
  oct october nov november dec december
  """)

// The estimated or actual time of arrival or departure, and the words around its date.
pub const port_dates = set_of("eta etd ata atd")
pub const before_dates = set_of("on at in is the of date approx about around early mid late end")
pub const date_endings = set_of("st nd rd th am pm h hrs")

// An ATA carnet and an ETA notice are documents, even with a date after them.
pub const port_documents = set_of("carnet carnets notice advice")

const number_words: List<Text> = """
  one two three four five six seven eight nine ten eleven twelve thirteen fourteen fifteen sixteen
  seventeen eighteen nineteen
  """.words()
  .map(word => Text(word))

const tens_words: List<Text> =
  "twenty thirty forty fifty sixty seventy eighty ninety".words().map(word => Text(word))

pub fn number_word(word: Str) -> Int? {
  if number_words.find_where(each => each == word) is some(index) { return index + 1 }
  20 + 10 * (try tens_words.find_where(each => each == word))
}
