season,from,to
winter,Dec,Feb
spring,Mar,May
summer,Jun,Aug
autumn,Sep,Nov
cold,Oct,Mar
warm,May,Sep
