# Regroups the students by team for the networks lab. Only tapti has any memory to spare.
class-in 10m
speed 100M
transfers 2

host ganga   8G transfers 2
host yamuna  8G transfers 2
host kaveri  4G
host narmada 4G
host tapti   2G

machine asha   4G ganga   -> yamuna  in-use
machine bilal  4G ganga
machine chitra 4G yamuna  -> ganga
machine dev    4G yamuna
machine esha   2G kaveri  -> narmada in-use
machine farhan 2G kaveri
machine gauri  2G narmada -> kaveri  in-use
machine harsh  2G narmada
