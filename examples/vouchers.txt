load 1 A4 white
load 2 A5 perforated
font body 1 glyphs
use body
sides long-edge
document Ann
  document Statement
    page p1
    end page
    page p2
    end page
    page p3
    end page
  end document
  indivisible Vouchers
    tray 2
    sides one-sided
    page V1
    end page
    page V2
      text Worth 5
    end page
    page V3
    end page
    page V4
    end page
  end document
end document
tray 1
sides long-edge
document Bo
  document Statement
    page p1
    end page
    page p2
    end page
    page p3
    end page
  end document
end document
document Cy
  page Notice
  end page
  page Notice
  end page
  page Reply, 1-2
  end page
  document Bo
  end document
end document
