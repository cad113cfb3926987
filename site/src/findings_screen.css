/* An area's name can be wider than a phone. */
h1 { overflow-wrap: anywhere }
select { max-width: 14rem; text-overflow: ellipsis }
