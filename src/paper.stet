// The paper that some sheets take from each tray.
must only panic explicitly

import ./job { Tray }
import ./press { Sheet }

// A tray that's reloaded with other stock is a different supply.
pub data Supply { tray: Tray, stock: Text }

pub fn count(sheets: [Sheet]) -> Map<Supply, Int> {
  claim every supply: Supply {
    (result.get(supply) else 0) == sheets.count(
      sheet => sheet.paper.tray == supply.tray and sheet.paper.stock == supply.stock
    )
  }

  // Nobody fetches paper that isn't needed, or runs short.
  claim every _, needed in result { needed > 0 }
  claim result.values().sum() == sheets.size

  var counts = Map<Supply, Int>()
  for sheet in sheets {
    counts.increment(Supply { tray: sheet.paper.tray, stock: sheet.paper.stock })
  }

  counts
}

pub data Reload { before_sheet: Int, supply: Supply }

// Returns the points at which a tray needs other stock than it last fed. Sheets count from 1.
pub fn reloads(sheets: [Sheet]) -> List<Reload> {
  var loaded = Map<Tray, Text>(), found = List<Reload>()
  for index, sheet in sheets {
    supply = Supply { tray: sheet.paper.tray, stock: sheet.paper.stock }
    if loaded.get(supply.tray) is some(stock) and stock != supply.stock {
      found.push(Reload { before_sheet: index + 1, supply })
    }

    loaded[supply.tray] = supply.stock
  }

  found
}
