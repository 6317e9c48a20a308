# Thread Pool Checkup

Groups a Linux server's threads into pools, and says which are saturated, oversized, unevenly loaded
or waiting for a processor.
