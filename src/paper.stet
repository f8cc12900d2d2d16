// The paper that some sheets take from each tray.
must only panic explicitly

import ./job { Tray }
import ./press { Sheet }

// A tray that's reloaded with other stock is a different supply.
pub data Supply { tray: Tray, stock: Text }

pub fn count(sheets: [Sheet]) -> Map<Supply, Int> {
  claim every supply: Supply {
    (result.get(supply) else 0) == sheets.count(
      sheet => sheet.paper.tray == supply.tray and sheet.paper.stock == supply.stock
    )
  }

  // Nobody fetches paper that isn't needed, or runs short.
  claim every _, needed in result { needed > 0 }
  claim result.values().sum() == sheets.size

  var counts = Map<Supply, Int>()
  for sheet in sheets {
    counts.increment(Supply { tray: sheet.paper.tray, stock: sheet.paper.stock })
  }

  counts
}

pub data Reload { before_sheet: Int, supply: Supply }

// Returns the points at which a tray needs other stock than it last fed. Sheets count from 1.
pub fn reloads(sheets: [Sheet]) -> List<Reload> {
  claim result.map(reload => reload.before_sheet - 1)
    == range_list(0, sheets.size).filter(index => needs_reload(sheets, index))
  claim every reload in result { reload.fits(sheets) }

  var loaded = Map<Tray, Text>(), found = List<Reload>()
  for index, sheet in sheets {
    invariant every tray: Tray { loaded.get(tray) == last_fed(sheets[..index], tray) }
    invariant found.map(reload => reload.before_sheet - 1)
      == range_list(0, index).filter(at => needs_reload(sheets, at))
    invariant every reload in found { reload.fits(sheets) }

    supply = Supply { tray: sheet.paper.tray, stock: sheet.paper.stock }
    if loaded.get(supply.tray) is some(stock) and stock != supply.stock {
      found.push(Reload { before_sheet: index + 1, supply })
    }

    loaded[supply.tray] = supply.stock
  }

  found
}

// Without a reload, this sheet would be printed on the wrong stock.
spec fn needs_reload(sheets: [Sheet], index: Int) -> Bool {
  sheets.get(index) is some(sheet)
    and last_fed(sheets[..index], sheet.paper.tray) is some(stock)
    and stock != sheet.paper.stock
}

spec fn last_fed(sheets: [Sheet], tray: Tray) -> Text? {
  last = try sheets.last()
  if last.paper.tray == tray { last.paper.stock } else { last_fed(sheets[..sheets.size - 1], tray) }
}

// It names the tray and the stock of the sheet that follows it.
spec fn Reload.fits(self, sheets: [Sheet]) -> Bool {
  sheets.get(@before_sheet - 1) is some(sheet)
    and @supply.tray == sheet.paper.tray
    and @supply.stock == sheet.paper.stock
}
