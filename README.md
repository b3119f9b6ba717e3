# Reindeer corral tally

A UDP server that keeps herders' handhelds agreed on the animals in each pen during a roundup.
