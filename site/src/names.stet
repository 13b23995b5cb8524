// There are more names for each sex than a family has members, so that no two are confused.
import random { Rng }
import ./family { Sex }

const women = """
  Agatha Alberta Amabel Aldith Beatrix Bertha Blanche Brunhild Cecily Clotilde Cordelia Dagmar
  Dorcas Drusilla Edith Elfrida Emmeline Ermyn Eudora Fenella Frieda Gertrude Gisela Griselda
  Gudrun Hedwig Hester Hortense Ida Imelda Ingrid Isolde Jocasta Judith Lavinia Lettice Ludmila
  Mabel Matilda Maud Mildred Muriel Nesta Odile Olga Ottilie Perpetua Philippa Prudence Rosamund
  Rowena Sibyl Sigrid Tabitha Thekla Ulrica Ursula Wilma Winifred Yolande
  """

const men = """
  Alaric Albert Ambrose Anselm Baldwin Barnaby Basil Bertram Boris Casimir Cedric Clovis Conrad
  Crispin Cuthbert Dagobert Drogo Dunstan Edmund Egbert Ethelred Eustace Fergus Florian Fulk
  Gaspard Godfrey Gustav Harold Horace Hubert Humphrey Ignatz Ivor Jasper Lambert Leopold Lothar
  Ludwig Magnus Mortimer Mungo Norbert Odo Osbert Oswald Otto Pepin Percival Quentin Ranulf Rollo
  Rupert Sigmund Tancred Theobald Ulric Waldo Wilfred Wystan
  """

pub fn given_names(sex: Sex) -> List<Text> {
  sex.choose(women, men).words().list().map(name => Text(name))
}

pub const trades: List<Text> = [
  "a juggler", "a cheesemonger", "the royal dentist", "a retired pirate", "a minor poet",
  "an eel merchant", "the dancing tutor", "a former hermit", "a bell ringer", "the food taster",
  "a mole catcher", "a promising glover",
]

pub const countries: List<Text> = [
  "Outer Flanelle", "the Damp Isles", "Upper Mumbling", "Far Gherkin", "Vaguely", "New Drizzle",
  "San Siesta", "the Lesser Antlers", "Elsewhere", "Transparentia",
]

pub const regions: List<Text> = ["Upper", "Lower", "Greater", "Lesser", "Old", "Middle", "Nether"]

pub const realms: List<Text> = [
  "Umbrage", "Dither", "Quibble", "Flummox", "Dudgeon", "Kerfuffle", "Torpor", "Bumbledom", "Huff",
]

pub fn pick(edit rng: Rng, words: [Text]) -> Text { words[rng.below(words.size)] }

expect Set.of(given_names(:female) + given_names(:male)).size == 120
expect given_names(:female).size == 60
