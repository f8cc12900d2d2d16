# Two letters with a contract between them. The body font is replaced along the way.
load 1 A4 white
load 2 A4 cream
font body 1 glyphs of the first body font
font logo 1 glyphs of the logo
font unused 1 glyphs that no page needs
form letterhead 1 logo artwork of the letterhead
background front letterhead
sides long-edge
use body

document Letter to Ann
  page Ann 1
    text Dear Ann,
  end page
end document

indivisible Contract
  tray 2
  background front -
  page Contract 1
    text The parties agree
  end page
  page Contract 2
    text to the terms
    font body 2 glyphs of the second body font
    text as amended.
  end page
  document Schedule
    page Schedule 1
      text Fees
    end page
  end document
end document

tray 1
font logo 2 glyphs of the new logo
background front letterhead

document Letter to Bo
  page Bo 1
    text Dear Bo,
  end page
end document
