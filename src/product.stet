// What the store sells.
import ./shelf { Units, UsualSales }

pub type Sku = Text
  where 1 <= it.size <= 40 and it.bytes.all(byte => byte is 'a'..='z' | '0'..='9' | '-'),
    "must be 1 to 40 lower-case letters, digits or hyphens"

pub type Name = Text where not it.is_blank() and it.size <= 200, "must be 1 to 200 bytes of text"

pub data Product { name: Name, usual_sales: UsualSales, reserve: Units }
