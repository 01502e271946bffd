// Lists that the tests of more than one subject use.
import ../survey { Survey }

pub const guesthouses_and_resorts = """
  name,size,last_year
  Anchor,2,100
  Breeze,2,120
  Coral,4,200
  Dune,6,260
  Egret,10,500
  Fern,12,640
  Grand,200,20000
  Horizon,450,61000
  """

pub const six = """
  name,size,last_year
  Alba,3,540
  Brisa,4,820
  Coral,6,970
  Duna,9,1750
  Estrela,14,2430
  Farol,40,8160
  """

pub const eight = """
  name,size,last_year
  Alba,3,540
  Brisa,4,820
  Coral,6,970
  Duna,9,1750
  Estrela,14,2430
  Farol,40,8160
  Gaivota,310,72090
  Horizonte,720,205300
  """

pub const sixteen = """
  name,size,last_year
  Alba,2,310
  Brisa,2,420
  Coral,3,500
  Duna,4,760
  Estrela,4,690
  Farol,6,1150
  Gaivota,8,1320
  Horizonte,9,1900
  Ilha,12,2250
  Jardim,15,3300
  Lagoa,20,3700
  Mirante,28,6100
  Norte,45,8200
  Oasis,60,13900
  Palma,140,30500
  Quinta,420,98000
  """

// Writes a list from each lodging's size and the cell that has its figure. The names all differ.
pub fn csv_of(rows: [(Int, Text)]) -> Text {
  var list = "name,size,last_year\n"
  for at, (size, figure) in rows { list.add("Inn {at},{size},{figure}\n") }
  list
}

pub fn rows_of(survey: Survey) -> List<(Int, Text)> {
  survey.lodgings.map(lodging => (Int(lodging.size), "{lodging.figure}"))
}
