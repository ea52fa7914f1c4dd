// Guides a surveyor to a property corner, one position fix at a time.

// A panic would abort the field controller.
must not panic

import ./direction
import ./grid
