# A plain course of Plain Bob Minor, on a miniature ring of six.
weights 4 5 6 8 11 15

# The ringers learn their bells.
123456
123456
123456
123456
123456
123456
123456
123456

# The changes, in five leads.
214365
241635
426153
462513
645231
654321
563412
536142
351624
315264
132546
135264

312546
321456
234165
243615
426351
462531
645213
654123
561432
516342
153624
156342

513624
531264
352146
325416
234561
243651
426315
462135
641253
614523
165432
164523

615432
651342
563124
536214
352641
325461
234516
243156
421365
412635
146253
142635

416253
461523
645132
654312
563421
536241
352614
325164
231546
213456
124365
123456

# That's all.
123456
123456
