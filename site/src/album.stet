// The library is grouped once, as the page opens. It depends on no var, so nothing changes it.
import ./family/camera
import ./rules/library { Library }

pub live library = Library(camera.all_photos())
