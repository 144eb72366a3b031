// Surveys one piece of the star file. Pieces share nothing, so any core can take any of them.
import ./catalog { Page, Typesetter }
import ./census { Census }
import ./measure { Measurements, Scene, Sights, Truths }
import ./selection { Limits }
import ./star_file { Header }

pub data Survey { scene: Scene, limits: Limits }

// Some whole lines of the star file.
pub data Piece { text: List<u8>, first_line: Int }

pub data Findings { page: Page, census: Census }

pub fn Survey.observe(self, header: Header, piece: Piece) -> Findings {
  var page = Page(), typesetter = Typesetter(), census = Census()
  var sights = Sights {}, truths = Truths {}, measured = Measurements {}
  header.each_block(piece.text, piece.first_line, block => {
    @scene.view(block, edit sights, edit truths)
    @scene.measure(sights, edit measured)
    fates = @limits.fates(measured)
    census.add(truths, fates)
    typesetter.write_rows(edit page, measured, fates)
  })

  Findings { page, census }
}
