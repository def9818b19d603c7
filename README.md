# tea-rent

Works out the rent on tea in a Mombasa warehouse, at the rates in an older Python module, legacy/godown.py.

    stet build
    tmp/main rates
