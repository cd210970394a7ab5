// An editable chord chart that's written in scale numbers.

import ./bar
import ./performance
import ./block
