// The two museums, and how trouble at one stops the draw.
import ./chicago
import ./cleveland
import ./images
import ./works { Museum, Work }

pub data Museums { cleveland: cleveland.Service, chicago: chicago.Service }

pub data MuseumFailure { museum: Museum, message: Text }

pub fn Museums.image_of(self, work: Work) -> List<u8>? {
  host = match work.museum {
    :cleveland => @cleveland.images
    :chicago => @chicago.images
  }

  images.fetch_jpeg(host, work.image_address) catch e {
    advice = "Try again, and add --skip {work.record_id()} if it keeps failing."
    fail MuseumFailure {
      museum: work.museum,
      message: "the image of work {work.id}: {e}. {advice}",
    }
  }
}
